# Notes

## Open questions about the spec
- **What if a typo happens to spell another card's answer,** as `pero` does for `perro`? The spec says both that a matching reply makes a link and that a typo never does, and the text can't tell which it was. So the trainer asks, and links the cards only if the learner says that it was a mix-up.
- **What are "separate days"?** Here each of the two cards has to be answered correctly on two different days, counted from their latest mix-up. The day of the mix-up can be one of them. This is stricter than "one card on one day, and the other on another".
- **Which card gets the credit when two share a prompt?** The one that was asked, whichever answer was typed. The other answers are then shown.

## Rules that must always hold
1. A right answer is never marked wrong, even if it's on another card with the same prompt.
2. A plain typo never links two cards.
3. When I give another card's answer, the two are linked, and I get a contrast round for them.
4. A confusion stays open until I've got each of its cards right on two different days, and then it closes.
5. Each review that I get right puts the next one further off, and a card that I miss comes back today.
6. My progress is never lost or overwritten without my being told.
