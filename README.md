# Cards You Mix Up

A typed flashcard trainer for the terminal. When your wrong answer belongs to another card, it links the two and teaches them side by side, with their differences highlighted, until you've remembered each one on two different days.

    stet build
    tmp/main decks/spanish.txt

To see a mix-up, answer the first card with `estar`.

| Key | What it does |
|-|-|
| Enter | Submits your reply, or goes on. A blank reply shows the answer, and counts as a miss |
| `t` or `m` | Says whether a reply such as `pero` for `perro` was a typo or a mix-up. `T` and `M` work too |
| `s` | At a verdict or an introduction, sets that card aside. In the summary, lists the cards that are set aside. `S` works too |
| Tab | Shows or hides the summary: how many new cards are left today, how many wait and how many cards are set aside, clusters of tangled cards, which the arrows scroll, and the coming week's reviews |
| Esc | Quits |

A card that you get right comes back after 1 day, then 3, 7, 15 and so on. A miss starts that again. A typo costs nothing, and the card is asked again.

If your reply is another card's answer, but as you typed it is one slip from a correct reply, you're asked whether it was a typo or a mix-up. Slips are counted in characters, not keys. Korean `달` lacks one key of `다리`, but is two slips from it, so it makes a link if it's another card's answer.

A window of 80 by 12 is enough to practice cards whose sides have up to 20 characters. If a prompt, reply box, verdict or answer doesn't fit as you practice, the top row says "Window too small". The summary shows all eight of the week's counts, or else says so too. At 80 by 12 it has room for counts of up to three digits and a tangled pair, unless it's warning of a failed save.

## Your own pace
    tmp/main decks/spanish.txt --new 10 --teach

`--new N` sets the daily limit on new cards, which is 20 by default and may be 0. They come after your rounds and reviews, in the deck's order, until N of the deck's cards have been met on that date, in any sitting. "To go" counts only today's questions.

A card is met by an accepted reply, a miss, a mix-up or its introduction, but not by a typo. A mix-up meets both its cards and gets its round even past the limit. A card that's met but not yet answered is a review that's due.

With `--teach`, new cards come five at a time. You're shown each with its answer, and Enter meets it. Then they're asked.

When `s` sets a card aside, the practice screens say `Set aside:` and its prompt, until you go on from the next verdict or introduction, or the card is back.

A card that you set aside isn't asked until it's back, and its contrast rounds wait too. If it was still new, the next new card takes its place. To bring one back with its old spacing, press `s` in the summary, choose it with the arrows and press Enter. Tab leaves the list. A mix-up with it also brings it back.

## Untangling a pair
Each of its cards has to earn two different days.
- A card earns a day only by its first reply of that day, and only with its own answer. Another answer to a shared prompt is correct, but earns no day.
- A typo doesn't use up that first reply, and nor does a look-alike that you call a typo.
- After a mix-up, neither of its cards can earn that day, in any confusion.
- A day that's been earned stays until the same pair is mixed up again.

When a correct reply in a contrast round earns no day, the screen says why.

## Decks
A deck is a UTF-8 text file with a card on each line: a prompt, then ` = ` or a tab, then the answer. One or more tabs just before `= ` only line the cards up. Blank lines and lines that begin with `#` are skipped.

    # These two share a prompt, so either answer is accepted.
    car = coche
    car = carro
    dog = perro

Case, extra spaces and the shape of an apostrophe don't count in a reply, but accents do.

Six marks don't count either: `.` `,` `?` `!` `¿` `¡`. They're dropped from your reply and from the answer, so `cómo estás` is correct for `¿Cómo estás?`. Typos, look-alikes and mix-ups are noticed without them too.
- A `.` or `,` directly between two digits still counts, as in `3,5`. So do apostrophes, hyphens and all other marks.
- A reply or an answer that has nothing but those six marks and spaces keeps them.
- They still count in a prompt, and still tell two cards apart.
- If a reply matches only without them, and is exactly the answer of a card with another prompt, you're asked whether it was a typo or a mix-up. So with cards for `¿Está lejos?` and `Está lejos.`, neither answer passes for the other. "Exactly" means with the marks, once case, spacing and apostrophes are evened out.

A deck has these limits:
- Cards whose answers differ only in those marks can be passed without telling them apart. `está lejos` and `está lejos?` are exactly neither answer above, so they're correct for both cards, and can earn a day.
- Case and invisible marks never tell cards apart, so `Sie` and `sie` are one prompt.
- Turkish İ and ı aren't taken for i and I, so `iyi` isn't accepted for `İyi`.
- A prompt can't begin with `#`, since that line is a comment.
- An answer after a tab can't begin with `= `.

## Your progress
It's saved after every reply, and whenever a card is met, set aside or brought back, in `~/.local/share/mixup/progress.json`, or under `$XDG_DATA_HOME` if that's set. The deck is never changed. For another learner, or a second trainer at the same time, choose another folder:

    tmp/main decks/spanish.txt --data ~/mixup-for-bob

If something else changes that file while the trainer is open, such as a restored backup or a sync from another machine, the trainer leaves it alone and warns you that it isn't saving. Quit and start again to go on from that file.

## What's proved
These rules hold for every deck, history and date, with three gaps:
- They compare replies and answers after case and spacing are evened out and the six marks are dropped. That tidying is only tested.
- Reading your keys, your options and the date is only tested, and so is drawing the screen.
- They don't rule out a crash.

**Replies**
- A reply is accepted exactly when it's the answer on some card with that prompt, and the next rule allows it. The answer that's printed on a card always is, as is any reply that matches an accepted answer with its marks.
- Another card's exact answer is never accepted, unless it's exactly an accepted answer too. If only its marks differ from one, it counts as close.
- A blank reply is always a miss.
- A reply is close to an answer exactly when it's one slip from it (a wrong, extra or missing character, or two neighbors swapped), or is the same without accents. What counts as an accent comes from a library, and is only tested.
- A reply that's neither accepted nor blank is treated as this table says. If it's another card's answer, it also counts as close when it's close with all the marks left in, as `3,` is to `3,5`, or when the trainer finds a correct reply that's one slip from it as you typed it.

| The reply | It's another card's answer | It's on no card |
|-|-|-|
| is close to an accepted answer | You're asked whether it was a typo or a mix-up | A typo, if that answer has three or more characters, and otherwise a miss |
| isn't close | A mix-up | A miss |

Tidying can turn one slip into two, as when you miss the first key of `a casa` and are left with a space and `casa`. That the trainer finds every such slip, and nothing else, is only tested.

**What a reply does to your progress**
- A right answer is recorded for the card that was asked, on that day. It earns the day exactly when it's the card's own answer, and the card's chance for that day hasn't been used up.
- Any reply to a tangled card, apart from a typo, uses up that chance. A mix-up uses it up for both its cards. Only calling a look-alike a typo gives it back.
- A confusion closes exactly when each of its cards has earned two different days.
- No reply takes an earned day from an open confusion, unless it mixes up that same pair.
- A typo changes nothing. A look-alike that you haven't called a mix-up can use up the day's chance, but changes nothing else.
- A miss starts the card's spacing again, so that it's due that day unless you set it aside, and leaves every confusion as it was.
- A mix-up is a miss that also links the card to one with the answer that you gave, clears that pair's days, and puts its contrast round next. Nothing else makes a link.
- If your reply is exactly the answer of any other cards, marks and all, the card that's linked is one of those.
- In a contrast round, giving the other card's answer is never put down to a third card, unless you typed the third's exactly and the other's marks differ.
- No reply changes another card's spacing.
- Getting a due review right lengthens its gap. If a wrong clock had dated it in the future, the gap at least gets no shorter. Early practice leaves the gap alone.

**New cards and cards set aside**
- An accepted reply, a miss or an introduction meets a new card on that date, and a mix-up meets both of its cards. None of them changes the date of a card that's been met. An introduction changes no spacing or confusion, and isn't a reply.
- Once N of the deck's cards have been met on a date, a sitting never starts with or goes on to a new card's introduction or question. One that's on the screen when the date changes can still be met.
- The limit holds back no review or contrast round.
- A card is never asked while it's set aside, and nor is any part of its rounds. Setting it aside or bringing it back changes nothing else in your progress.
- A mix-up brings back the card that it links. No other reply changes which cards are set aside.

**Sittings and the summary**
- The plan for a sitting has every review and contrast round that's due, the deck's first new cards as far as the limit allows, and nothing else. That the sitting follows its plan is only tested, but it's proved not to end while any of those is left.
- A pair's round is due each day until each card that still needs days has had an accepted reply that day. Replies from before the mix-up don't count, so quitting doesn't skip the round. It waits while either card is set aside or out of the deck.
- A card that you didn't get right is put back in that sitting, and a reply never costs another card its turn. But a card that's still new may have to wait for the limit.
- The summary's week lists each card on the day that it falls due, and counts today's rounds. It counts today's new cards and those that wait. Cards that are set aside are counted apart from all of these. It says that there's work today exactly when a new sitting would have some.

**Saving**
- Nothing is saved unless the earlier progress was read or there was no such file, and the program writes nothing else.
- A save goes ahead only if the file is missing, or holds what the trainer remembers reading or writing. That it remembers the right thing is only tested, and a change in the instant before the save can be missed.
- Each change to your progress flags it for saving. The step that saves it either succeeds or sets a warning. That this step runs after each change is only tested.

## What's checked as it runs
- A progress file is refused unless it has the saved form, and each confusion in it is still open.

## What's only tested
- Reading a deck, and evening out case, spacing and apostrophes, in replies and in saved history.
- Which marks are dropped, and that progress saved when they counted opens with the same history.
- That one slip in a correct reply, as it's typed, never makes a link unasked. Every slip is tried in generated replies with spaces, marks, digits and accents.
- The order of a sitting, the exact gaps, the count of a pair's mix-ups, and, outside a round's own pair, which card is linked when several have the same answer. Generated decks and sittings, with restarts, changes of pace, cards set aside and brought back, edits to the deck and dates that jump either way, are compared with a plain model at every step.
- That introductions come five at a time, before their questions, and only for new cards. What joins a sitting when a card is set aside or brought back, which new cards then wait, and that "to go" is exact.
- That an older file's cards with a review or a confusion open as met, on no date.
- The summary's clusters and tomorrow's rounds, which are checked on generated histories.
- That accepted answers always finish a sitting, and which reason is given when one earns no day.
- The highlighting, the screens and the keys, and what's shown in windows of generated sizes.
- That progress reads back as it was saved. That's tried with kills, power cuts, a full or failing disk, a damaged or replaced file and two trainers at once.
- The built program is run on a terminal over three days, and with decks of 100,000 cards that are all due, all new, all set aside, all punctuated or all with one prompt, and with replies of 30,000 characters.
