# Notes

## Rules that must always hold
1. A reply is correct if it's exactly the answer on any card with the prompt that was asked, once case, spacing and apostrophes are evened out. It's also correct if it matches such an answer once `.` `,` `?` `!` `¿` `¡` are dropped from both, unless it's exactly another card's answer. No other reply is correct, and a blank one is always a miss. I can always finish a sitting by giving correct replies, whether or not they earn a day.
2. A plain typo never links two cards: one slip in a correct reply never does, unless I call it a mix-up.
3. When I give another card's answer, the two are linked, and I get a contrast round for them, even if I quit first. The round waits while either is set aside.
4. A confusion stays open until each of its cards has earned two different days, and then it closes.
5. Each review that I get right puts the next one further off, and a card that I miss comes back today, unless I set it aside.
6. My progress is never lost or overwritten without my being told, and it opens with every card's history as it was.
7. Once the daily limit's number of the deck's cards have been met on a date, only a mix-up brings in another, however often I quit and start again. The limit never holds back a review or a contrast round.
8. A card is never asked while it's set aside, and setting it aside or bringing it back changes no spacing, link or earned day.

## Other rules
**Replies**
- Spelling out a letter such as ß or œ is treated like leaving off an accent.
- Another card's answer is a look-alike if it's close with the marks or without them, or is one slip from a correct reply as it was typed. A reply that's on no card is a typo only if it's close without the marks. So `3,` for `3,5` asks if a card has `3`, and is otherwise a miss.
- The dropped marks don't make an answer long enough for a typo. One that's nothing but marks keeps them here too, so `..` is a typo for `...`.
- A correct reply may have spare spaces and marks, so a slip may be in place of one. `a casa` for `casa` is one slip from a space and `casa`, so it asks if it's another card's answer, though `casa` for `a casa` is a mix-up.
- A `.` or `,` counts between two digits of any script, going by the text before any mark is dropped. So `3,,5` is `35`.
- Quitting at "typo or mix-up?" is neither a miss nor a mix-up, and meets neither card. It uses up the day's first reply.

**Links and earned days**
- Another card's answer makes a link with its marks or without them, even if that card has never been asked. A misspelling of it is a plain miss.
- If several other cards have the reply as their answer, one is linked. If it's exactly the answer of any, only those count. It's the other card of the contrast round, or else one that's linked already, or else one that has been answered before, or else the first in the deck.
- A card's first reply of the day can earn it in a review as well as in a round. Another answer to a shared prompt uses up the first reply of the card that was asked, and moves that card's review on. It does nothing for the card that it belongs to. But if the two answers differ only in the dropped marks, either earns a day for either card.
- Of a card's replies from before it was tangled, or in a file from an earlier version, only its last review is known. So another can't stop it from earning that day, if the date comes back.
- A contrast round shows the pair and then asks both cards. On later days it asks first and shows the pair last. It's due each day until each of its cards that still needs days has had a correct reply that day, since the mix-up, in any round or review. It waits while either card is out of the deck.

**Sittings and dates**
- A sitting has the contrast rounds, then the reviews with the most overdue first, and then today's new cards. Rounds go in the order of their latest mix-ups, and reviews that tie in the deck's order. A miss or a typo is asked again three steps later, and an introduction is a step.
- What's due is settled when a sitting begins. So a round is still asked if earlier ones have just closed its confusion, and what falls due at midnight waits until the rest is done.
- A review or round that joins a sitting, because a card was set aside or brought back, comes straight after any rounds that are next. A round stands in for its cards' reviews, and for their retries. If the sitting had ended, the summary says that more is due, and Enter or Tab starts it.
- When a sitting has more new cards than the limit has room for, the last in the deck wait. That can follow a mix-up, or bringing back a new card, which takes its place in the deck's order. A card that has only had a typo may be one of them, though its verdict said that it would be asked again. The card on the screen keeps its turn.
- If a card that's set aside was still new, the next new card takes its place. "To go" counts only today's questions.
- A card counts toward the date on which it's met, even if the sitting began the day before. One that's on the screen when the date changes can be met even if that date's limit is used up.
- A card that's met but not yet answered is a review, which has been due since the day that it was met. An older file's cards with a review or a confusion were met on no date, and one that wasn't answered is due from today.
- A correct reply lengthens a due card's gap even just after a typo or a comparison has shown the answer. It leaves the gap alone if the card wasn't due.
- A day is a calendar date in the local time zone. A review that's dated more than a day in the future, as by a wrong clock, is due now, after the other reviews. Getting it right keeps its gap.
- There's no undo. A card whose accents can't be typed on this keyboard is asked until the learner sets it aside or quits.

**Screens**
- The verdict on a typo or a look-alike highlights how the reply differs from the card's own answer, if it's close to that one, apart from the marks and spaces that don't count. If the reply is an accepted answer apart from those, it highlights the marks that differ, or the spaces if no mark does, and lists that answer first if it's under "Also right". A comparison of two cards highlights every difference.
- `s` at a mix-up's verdict sets aside the card that was asked. `S`, `T` and `M` work as `s`, `t` and `m` do.
- When `s` sets a card aside, the practice screens say `Set aside:` and its prompt in place of the line below the title, until you go on from the next verdict or introduction, or the card is back. The notice names only the latest card. It outlasts a comparison and the summary, but not quitting.
- The cards that are set aside are listed in the deck's order, with their answers, and Tab leaves the list. A long prompt or answer ends in an ellipsis there, in the notice and in the summary's lists.
- A screen that doesn't fit the window drops its spacing and the prompt's border, and puts the prompt, reply box, verdict and answer first. The rest, such as what was typed, gets any rows that are left. "Window too small" also covers the title if there are fewer than 20 columns, and the keys work behind it.
- The summary counts the new cards that are left today, those that wait and the cards that are set aside, which count in nothing else. The arrows scroll its clusters of tangled cards.
- The coming week is today, with all that's overdue, and the next seven days. Each card counts once, on its next review.
- Where the summary has no room for a row for each day, below a tangled pair or "Nothing is tangled", the week is just its eight counts. If they're too long for one row, they're set closer, with tomorrow named by its weekday, on as many rows as it takes. It says "Window too small" if there's still no room, or none for its counts of new cards and those set aside. So does the list of those cards if it has no room for one.

**Decks and files**
- Cards that differ only in case, spacing, invisible marks or the shape of an apostrophe (`'` `’` `‘` `ʼ` `ʻ` `′` `＇`) are one card, but the dropped marks tell cards apart. An acute or grave accent isn't taken for an apostrophe. Turkish ı and İ differ from I and i as accented letters do.
- A card's history follows its prompt and answer, in any deck, and so does being met or set aside. Editing either makes a new card. History for cards that aren't in the deck is kept, but isn't shown.
- A deck's lines may end with LF, CR LF or CR. Invisible marks don't stop a line from being blank or a comment.
- A line that's lined up is split at its tabs, even if its prompt has ` = ` in it. It's refused if it has a third column, or nothing after the `= `. A space between the tab and the `=` isn't lining up, so that `=` is part of the answer.
- A deck with a bad line or no cards is refused. So is a progress file that can't be read, or that's a link out of its folder, and it's left as it is. The folder itself may be a link.
- After a failed save, practice goes on with a warning while the save is retried. Once something else has changed the progress file, saves fail until it's put back, so the sitting's later answers are lost. The two aren't merged. A file that was only removed is written again.
- The exit code is 0 after Esc, 130 after Ctrl-C, 2 for a wrong command line and 1 for any other failure, including answers that were never saved.
