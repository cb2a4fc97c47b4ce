# Cards You Mix Up

This is a flashcard trainer for language learners who know two words and keep exchanging them. It runs in a terminal, and you type each answer. When your wrong answer belongs to another card, the trainer links the two and teaches them side by side, until you've remembered each one on two different days.

## Your first sitting
Build the trainer, and start it on the sample deck:

    stet build
    tmp/main decks/spanish.txt

1. It asks for "to be (what something is)". Type `ser` and press Enter, and it says "Correct". Press Enter to go on.
2. It asks for "to know (a fact)". Type `conocer` and press Enter. That's another card's answer, so the two are now linked.
3. Press Enter to see `saber` and `conocer` side by side, with their differences highlighted. This begins their contrast round.
4. Press Enter, and it asks both cards. Answer `saber` and then `conocer`, and press Enter after each verdict.
5. Press Tab to see the summary, which shows the tangled pair and the coming week's reviews. Tab goes back, and Esc quits.

Your progress is saved as you go, so the next sitting goes on from there.

## Everyday use
A card that you get right comes back after 1 day, then 3, 7, 15 and so on. A miss starts that again, and the card is asked again in the same sitting. If you don't know an answer, just press Enter, which shows it and counts as a miss.

Case, extra spaces, the shape of an apostrophe and the marks `.` `,` `?` `!` `¿` `¡` don't count in a reply, so `cómo estás` is correct for `¿Cómo estás?`. Accents do count.

A reply is a typo if only its accents are wrong, or if it has one slip, which is a wrong, extra or missing character or two neighbors swapped. A typo costs nothing, and the card is asked again. If it's also another card's answer, as `pero` is when you meant `perro`, the trainer asks about this look-alike. Press `t` for a typo or `m` for a mix-up.

### Untangling a pair
A mix-up is a miss for the card that was asked. The pair then gets a contrast round each day, until each of its cards has earned two different days. A card earns a day when your first reply to it that day, apart from typos, is its own answer. Neither card can earn the day of a mix-up, in any pair. An earned day stays until you mix up the same pair again. When a correct reply in a round earns no day, the screen says why.

### New cards
    tmp/main decks/spanish.txt --new 10 --teach

New cards come after your rounds and reviews, in the deck's order. `--new` sets how many you meet in a day, which is 20 by default and may be 0. With `--teach`, you're shown them with their answers, five at a time, before they're asked. You meet a card by its introduction, or by any reply but a typo. A mix-up meets both its cards, even past the limit.

### Setting a card aside
Press `s` at a verdict or an introduction to set that card aside. It isn't asked until it's back, and its rounds wait too. To bring it back with its old spacing, press `s` in the summary, choose it with the arrows and press Enter. A mix-up with it also brings it back.

### Writing a deck
A deck is a UTF-8 text file. Each line has a prompt, then ` = ` or a tab, and then the answer. Tabs just before `= ` only line the cards up. Blank lines and lines that begin with `#` are skipped.

    # These two share a prompt, so either answer is accepted.
    car = coche
    car = carro
    dog = perro

### Your progress
It's kept in `~/.local/share/mixup/progress.json`, or under `$XDG_DATA_HOME` if that's set, and the deck is never changed. For another learner, or a second trainer at the same time, choose another folder:

    tmp/main decks/spanish.txt --data ~/mixup-for-bob

If something else changes that file while the trainer is open, such as a restored backup, the trainer leaves it alone and warns you that it isn't saving. Quit and start again to go on from that file.

## Limits
- A `.` or `,` directly between two digits still counts, as in `3,5`, and so does all other punctuation. The six marks also count in a prompt, and in a reply or an answer that has nothing else.
- Cards whose answers differ only in those marks can be passed without telling them apart. With cards for `¿Está lejos?` and `Está lejos.`, typing one's exact answer for the other is a look-alike. But `está lejos` is correct for both, and can earn a day.
- An answer of one or two characters is too short for a typo, so a slip in it is a miss or a look-alike.
- Slips are counted in characters, and not in keys. Korean `달` lacks one key of `다리` but is two slips from it, so it makes a link if it's another card's answer.
- Case and invisible marks never tell cards apart, so `Sie` and `sie` are one prompt.
- Turkish İ and ı aren't taken for i and I, so `iyi` isn't accepted for `İyi`.
- A prompt can't begin with `#`, and an answer after a tab can't begin with `= `.
- A window of 80 by 12 is enough for cards whose sides have up to 20 characters. Its summary has room for a tangled pair and counts of up to three digits, unless it's warning of a failed save. If a prompt, reply box, verdict, answer or one of the week's counts doesn't fit, the top row says "Window too small".

## What's proved
These rules are proved for every deck, history and date. The proofs take replies and answers as they are after tidying, which evens out their case and spacing and drops the six marks. They don't rule out a crash.

- **Verdicts.** The answer that's printed on a card is always accepted, as is any other for the same prompt. Another card's exact answer never is, unless it's exactly one of those too. A blank reply is always a miss.
- **Links.** Two cards are linked only when you give one's answer for the other, and their round comes next. If that reply is one slip from an accepted answer once it's tidied, you're asked first. A typo that's on no card changes no progress.
- **Untangling.** A pair is untangled exactly when each of its cards has earned two different days, and only mixing it up again takes those days away.
- **Spacing.** Getting a due review right lengthens its gap, unless a wrong clock had dated it in the future, when the gap gets no shorter. A miss starts the spacing again, and no reply changes another card's.
- **New cards.** Once the day's limit is reached, a sitting never starts with or goes on to a new card's introduction or question. The limit holds back no review or round.
- **Cards set aside.** Such a card is never asked, and nor are its rounds. Setting it aside or bringing it back changes nothing else in your progress.
- **Sittings.** A sitting's plan has just what's due and the day's new cards, and the sitting doesn't end while any of those is left. The summary's week has each card on the day that it falls due.
- **Saving.** Nothing is saved over progress that couldn't be read, or over a file that differs from what the trainer remembers reading or writing. A change in the instant before a save can still be missed. A save during a sitting either succeeds or sets a warning.

One more rule is checked each time that the trainer starts: it refuses a progress file unless that has the saved form, and each pair in it is still tangled.

## What's only tested
- The tidying is only tested, and so are what counts as an accent and the reading of decks, options, keys and the date.
- Tidying can turn one slip into two, as when you miss the first key of `a casa`. That the trainer still asks before it makes a link, and takes nothing else for a slip, is tested by trying every slip in generated replies.
- Generated sittings are compared with a plain model at every step. That tests that a sitting follows its plan, its order, the exact gaps, the groups of five, what joins or leaves it when a card is set aside or brought back, and which card is linked when several would do. Other tests check that "to go" is exact, and that correct replies always finish a sitting.
- The screens, the highlighting and the reasons for earning no day are tested. So are the summary's clusters and tomorrow's rounds, on generated histories, and what's shown in windows of generated sizes.
- It's only tested that each change is followed by a save, that the trainer remembers the right file, and that progress reads back with the same history, even from an earlier version. That's tried with kills, power cuts, a full or failing disk, a damaged or replaced file and two trainers at once.
- The built program is run on a terminal over three days, with decks of 100,000 cards, and with replies of 30,000 characters.

To run all of these checks, use `stet prove --thorough` and then `stet test --thorough --scripts`. NOTES.md has the finer rules.
