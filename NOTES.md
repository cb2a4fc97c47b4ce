# Notes

## Open questions about the spec
None.

## Rules that must always hold
1. A right answer is never marked wrong, even if it's on another card with the same prompt. I can always finish a sitting by giving accepted answers, whether or not they earn a day.
2. A plain typo never links two cards: one slip in a correct reply never does, unless I call it a mix-up.
3. When I give another card's answer, the two are linked, and I get a contrast round for them, even if I quit first. The round waits while either is set aside.
4. A confusion stays open until each of its cards has earned two different days, and then it closes.
5. Each review that I get right puts the next one further off, and a card that I miss comes back today, unless I set it aside.
6. My progress is never lost or overwritten without my being told.
7. Once the daily limit's number of the deck's cards have been met on a date, only a mix-up brings in another, however often I quit and start again.
8. The limit never holds back a review or a contrast round.
9. A card is never asked while it's set aside, and setting it aside or bringing it back changes no spacing, link or earned day.
10. An accepted answer that I type exactly, with its punctuation, is always correct. So is a reply that matches one once `.` `,` `?` `!` `¿` `¡` are dropped from both, unless rule 13 forbids it.
11. A blank reply is always a miss.
12. My saved progress opens with every card's history as it was.
13. Another card's exact answer is never correct, unless it's also exactly an accepted answer.

## Other rules
- A typo is one slip, or a reply that differs only in accents or by spelling out a letter such as ß or œ. If the answer has fewer than three characters once its marks are dropped, such a reply is a miss, unless it's another card's answer, when the trainer still asks.
- A correct reply may have spare spaces and marks, so a slip may be in place of one. `a casa` for `casa` is one slip from a space and `casa`, so it asks if it's another card's answer, though `casa` for `a casa` is a mix-up.
- A reply that's on no card is a typo only if it's close once it's tidied. So `3,` for `3,5` asks if a card has `3`, and is otherwise a miss.
- A `.` or `,` counts between two digits of any script, going by the text before any mark is dropped. So `3,,5` is `35`. Marks that only look like the six, such as `…` and `？`, count.
- An answer that's nothing but marks keeps them for a typo too, so `..` is a typo for `...`.
- If cards share a prompt and their answers differ only in the dropped marks, either answer earns a day for either card.
- The verdict on a typo or a look-alike doesn't highlight the marks and spaces that don't count, unless the reply is an accepted answer apart from them. Then it highlights the marks that differ, or the spaces if no mark does, and lists that answer first if it's under "Also right". A comparison of two cards highlights every difference.
- Only a match with another card's answer, apart from the dropped marks, makes a link. A misspelling of that answer is a plain miss.
- If several other cards have the reply as their answer, one is linked. If it's exactly the answer of any, only those count. It's the other card of the contrast round, or else one that's linked already, or else one that has been answered before, or else the first in the deck.
- A mix-up is a miss for the card that was asked. The other card's spacing isn't reset, and it's linked even if it has never been asked.
- Quitting at "typo or mix-up?" is neither a miss nor a mix-up, and meets neither card. It uses up the day's first reply.
- A card's first reply of the day can earn it in a review as well as in a round. Another answer to a shared prompt uses up the first reply of the card that was asked, and moves that card's review on. It does nothing for the card that it belongs to.
- An accepted reply lengthens a due card's gap whether or not it earns a day, even just after a typo or a comparison has shown the answer.
- Of a card's replies from before it was tangled, or in a file from an earlier version, only its last review is known. So another can't stop it from earning that day, if the date comes back.
- A contrast round shows the pair and then asks both cards. On later days it asks first and shows the pair last. It's due each day until each of its cards that still needs days has had an accepted reply that day, since the mix-up, in any round or review.
- A sitting has the contrast rounds, then the reviews with the most overdue first, and then today's new cards in the deck's order. Rounds go in the order of their latest mix-ups, and reviews that tie in the deck's order. A miss or a typo is asked again three steps later, and an introduction is a step.
- A card that's met but not yet answered has been due since the day that it was met, or since today if an older file doesn't say.
- When there are more new cards in a sitting than the limit has room for, the last in the deck wait. That can follow a mix-up, or bringing back a new card, which takes its place in the deck's order. The card on the screen keeps its turn.
- A typo doesn't meet a new card. So the card waits for another day if a mix-up then uses up the limit, though its verdict said that it would be asked again.
- If the date changes to one whose limit is used up, a new card that's on the screen can still be met, and counts toward that date. No other follows it.
- A card counts toward the date on which it's met, even if the sitting began the day before.
- `s` at a mix-up's verdict sets aside the card that was asked. It does nothing at a comparison.
- The notice of a card that's set aside replaces the line below the title, and a long prompt in it ends in an ellipsis. It names only the latest card. It outlasts a comparison and the summary, but not quitting.
- A review or round that joins a sitting, because a card was set aside or brought back, comes straight after any rounds that are next. A round stands in for its cards' reviews, and for their retries. If the sitting had ended, the summary says that more is due, and Enter or Tab starts it.
- What's due is settled when a sitting begins. So a round is still asked if earlier ones have just closed its confusion, and what falls due at midnight waits until the rest is done.
- There's no undo. A card whose accents can't be typed on this keyboard is asked until the learner sets it aside or quits.
- A day is a calendar date in the local time zone. A review that's dated more than a day in the future, as by a wrong clock, is due now, after the other reviews. Getting it right keeps its gap.
- The coming week is today, with all that's overdue, and the next seven days. Each card counts once, on its next review.
- Cards that differ only in case or spacing are one card. Invisible marks and the shape of an apostrophe (`'` `’` `‘` `ʼ` `ʻ` `′` `＇`) don't count either. An acute or grave accent isn't taken for an apostrophe. Turkish ı and İ aren't taken for I and i, but differ from them as accented letters do.
- A card's history follows its prompt and answer, in any deck, and so does being met or set aside. Editing either makes a new card. History for cards that aren't in the deck is kept, but isn't shown.
- A deck's lines may end with LF, CR LF or CR. Invisible marks don't stop a line from being blank or a comment.
- A line that's lined up is split at its tabs, even if its prompt has ` = ` in it. It's refused if it has a third column, or nothing after the `= `. A space between the tab and the `=` isn't lining up, so that `=` is part of the answer.
- A deck with a bad line or no cards is refused, and so is a progress file that can't be read, which is left as it is. After a failed save, practice goes on with a warning while the save is retried.
- Once something else has changed the progress file, saves fail until it's put back, so the sitting's later answers are lost, with a warning. The two aren't merged. A file that was only removed is written again.
- A screen that doesn't fit the window drops its spacing and the prompt's border, and puts the prompt, reply box, verdict and answer first. The rest, such as what was typed, gets any rows that are left. If those four don't fit, or there are fewer than 20 columns, "Window too small" covers the title. The keys still work.
- Where the summary has no room for a row for each day, below a tangled pair or "Nothing is tangled", the week is just its eight counts. If they're too long for one row, they're set closer, with tomorrow named by its weekday, on as many rows as it takes. If there's still no room, it says "Window too small". Only its clusters scroll. It also says so if its counts of new cards and those set aside don't fit, as does the list of those cards if it has no room for one.
- The cards that are set aside are listed in the deck's order, with their answers. A long prompt or answer in the summary's lists ends in an ellipsis.
- A progress file that's a link out of its folder is refused. The folder itself may be a link.
- The exit code is 0 after Esc, 130 after Ctrl-C, 2 for a wrong command line and 1 for any other failure, including answers that were never saved.
