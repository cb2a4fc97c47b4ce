# Reviews

## 2027-01-07, at 50845ba

### Bugs
Both are small, and both break "a plain typo never creates a link" (SPEC.md, and rule 2 in NOTES.md). In each, the first card was answered correctly the day before, and is due.

1. **Missing the key for a one-letter word at either end of an answer makes a link.**
   - Input: the deck is `home = a casa`, `house = casa`. For "home", type a space and then `casa`, which is `a casa` without its first key. Or the deck is `I'm going to = voy a`, `I go = voy`, and the reply is `voy` and then a space.
   - Right answer: "Was it a typo or a mix-up?", as for `3,` in place of `3,5`. As typed, the reply lacks one character, and NOTES.md puts rule 2 first for such a reply. README.md said that one slip never makes a link unasked.
   - What it did: "That's another card's answer, so the two are now linked." The link was saved, and the card's spacing started again. With no second card, `il y` and a space for `il y a` is a miss.
2. **A slip in a number makes a link if you also leave out the answer's punctuation.**
   - Input: the deck is `It's 3.5. = Son 3,5.`, `It's 3. = Son 3.`. For the first card, type `son 3,`.
   - Right answer: the same question. `son 3,5` is correct, and this lacks one character of it. The trainer does ask if the deck has `Son 3,5` and `Son 3`, so a final `.`, which shouldn't count, changes the verdict.
   - What it did: it linked the two without asking, and the card's spacing started again.

### For the owner to decide
These follow the written rules, and I saw each of them.
- **Marks that carry the meaning are dropped too.** `5` is correct for `.5` and for `5!`, and `=` for `!=`.
- **One slip beside a decimal mark is a miss,** as in `3.q4` for `3.14`, or `3,` for `3,5` when no card has `3`.
- **Other scripts' punctuation still counts.** `你好` for `你好。` is a typo, and `好` for `好。` is a miss.
- **Prompts that differ only in case accept each other's answers.** With `Morgen = morning` and `morgen = tomorrow`, `tomorrow` is correct for "Morgen".
- **Correcting a card's punctuation makes it a new card.** After `Cómo estás` is edited to `¿Cómo estás?`, its spacing is gone without a word, though the same replies are right.
- **A stray key has no undo.** A second Enter at a verdict is a miss for the next card. Typing `ser` while the last verdict is still up sets that card aside, with no message, and replies `er`.
- **A mix-up can bring back a card that was set aside when another would do.** With `Hund = der` set aside and `Tisch = der` in use, `der` for `Katze = die` links Hund and brings it back.
- **The summary says "Nothing is tangled"** while an open confusion waits for a card that's set aside.
- **Tab during a question shows the tangled cards' answers,** and the reply still earns its day.
- **A tab outranks ` = `.** `dog = perro`, a tab and `# note` is read without complaint as the prompt `dog = perro` and the answer `# note`.
- **Once something else replaces the progress file, the sitting's later answers are lost,** with the warning, unless the file is put back.

### What I tried
I ran the built program on a terminal, and found no other bug.
- About 50 replies at the edges of the rules: marks, numbers, spaces, accents, eight scripts, emoji and control characters. Decks with a byte-order mark, CR LF, stray tabs and other encodings.
- Decks and folders reached through links and pipes, odd options and time zones, an empty progress file, one that was replaced and put back, a folder removed while in use, and a second trainer after that.
- A mix-up followed into the next day, midnight with the summary open, setting cards aside and bringing them back, pastes, Ctrl-Z and Ctrl-C, wide characters at 80 by 12, and scrolling a cluster that's taller than the window.
- 54,000 random replies, keys and resizes down to 1 by 1, in 450 sittings with the dates moved either way. None panicked or failed to save.
- 100,000 cards with three answers among them and 5,000 confusions, with one prompt, and all new with `--teach`. No reply took a second.
