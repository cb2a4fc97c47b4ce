# Reviews

## 2027-01-07, at 50845ba

### Bugs
Both are small, and both break "a plain typo never creates a link" (SPEC.md, and rule 2 in NOTES.md). In each, the first card was answered correctly the day before, and is due.

1. **Missing the key for a one-letter word at either end of an answer makes a link.**
   - Input: the deck is `home = a casa`, `house = casa`. For "home", type a space and then `casa`, which is `a casa` without its first key. Or the deck is `I'm going to = voy a`, `I go = voy`, and the reply is `voy` and then a space.
   - Right answer: "Was it a typo or a mix-up?", as for `3,` in place of `3,5`. As typed, the reply lacks one character, and NOTES.md puts rule 2 first for such a reply. README.md said that one slip never makes a link unasked.
   - What it did: "That's another card's answer, so the two are now linked." The link was saved, and the card's spacing started again. With no second card, `il y` and a space for `il y a` is a miss.
2. **A slip in a number makes a link if you also leave out the answer's punctuation.**
   - Input: the deck is `It's 3.5. = Son 3,5.`, `It's 3. = Son 3.`. For the first card, type `son 3,`.
   - Right answer: the same question. `son 3,5` is correct, and this lacks one character of it. The trainer does ask if the deck has `Son 3,5` and `Son 3`, so a final `.`, which shouldn't count, changes the verdict.
   - What it did: it linked the two without asking, and the card's spacing started again.

### For the owner to decide
These follow the written rules, and I saw each of them.
- **Marks that carry the meaning are dropped too.** `5` is correct for `.5` and for `5!`, and `=` for `!=`.
- **One slip beside a decimal mark is a miss,** as in `3.q4` for `3.14`, or `3,` for `3,5` when no card has `3`.
- **Other scripts' punctuation still counts.** `你好` for `你好。` is a typo, and `好` for `好。` is a miss.
- **Prompts that differ only in case accept each other's answers.** With `Morgen = morning` and `morgen = tomorrow`, `tomorrow` is correct for "Morgen".
- **Correcting a card's punctuation makes it a new card.** After `Cómo estás` is edited to `¿Cómo estás?`, its spacing is gone without a word, though the same replies are right.
- **A stray key has no undo.** A second Enter at a verdict is a miss for the next card. Typing `ser` while the last verdict is still up sets that card aside, with no message, and replies `er`.
- **A mix-up can bring back a card that was set aside when another would do.** With `Hund = der` set aside and `Tisch = der` in use, `der` for `Katze = die` links Hund and brings it back.
- **The summary says "Nothing is tangled"** while an open confusion waits for a card that's set aside.
- **Tab during a question shows the tangled cards' answers,** and the reply still earns its day.
- **A tab outranks ` = `.** `dog = perro`, a tab and `# note` is read without complaint as the prompt `dog = perro` and the answer `# note`.
- **Once something else replaces the progress file, the sitting's later answers are lost,** with the warning, unless the file is put back.

### What I tried
I ran the built program on a terminal, and found no other bug.
- About 50 replies at the edges of the rules: marks, numbers, spaces, accents, eight scripts, emoji and control characters. Decks with a byte-order mark, CR LF, stray tabs and other encodings.
- Decks and folders reached through links and pipes, odd options and time zones, an empty progress file, one that was replaced and put back, a folder removed while in use, and a second trainer after that.
- A mix-up followed into the next day, midnight with the summary open, setting cards aside and bringing them back, pastes, Ctrl-Z and Ctrl-C, wide characters at 80 by 12, and scrolling a cluster that's taller than the window.
- 54,000 random replies, keys and resizes down to 1 by 1, in 450 sittings with the dates moved either way. None panicked or failed to save.
- 100,000 cards with three answers among them and 5,000 confusions, with one prompt, and all new with `--teach`. No reply took a second.

## 2027-01-07, second review, at f445a79
The code is the same as in the review above, so its two bugs are still open.

### Bugs
Both are small, and only in a low window. SPEC.md says that the summary shows the reviews due in the coming week.

1. **When nothing is tangled, a window of 16 rows or fewer loses the end of the week.**
   - Input: the deck is `dog = perro`, and the card was answered today with a gap of 3 days, as after right answers on two days running. Start the trainer in a window of 80 by 12.
   - Right answer: the week as one row of counts, with a 1 for the third day on, as it is in that window once a pair is tangled. NOTES.md says that the week is one row where there's no room for a tangled pair above it, and there's none here.
   - What it did: it showed only today and the next two days, each with 0, so the one review wasn't shown. The only sign is a `…` in the bottom border. It didn't say "Window too small", and the arrows, Page Down and End showed no more. At 16 rows one day is lost, and at 8 rows all are.
2. **The week's one row of counts loses its last day once the counts are large.**
   - Input: a window of 80 columns and 12 or 18 rows, a tangled pair, and 2,600 cards that were learned at the default 20 a day, with no misses. The next seven days have 122, 100, 100, 80, 80, 80 and 80 reviews.
   - Right answer: all eight counts, or else "Window too small".
   - What it did: `Today 0 · Tomorrow 122 · Sat 100 · Sun 100 · Mon 80 · Tue 80 · Wed 80 · Thu…`. At 60 columns the last two days are lost even when each count has one digit.

### For the owner to decide
These follow the written rules, and I saw each of them.
- **In Korean, one missed key can make a link.** A slip is counted in whole syllables. `다리` (leg) without its last key is `달` (moon), which is two slips. So the cards were linked without asking, and a gap of 15 days started again.
- **Two tangled cards with one prompt look the same in their rounds.** With `car = coche` and `car = carro` both linked to `dog = perro`, each round asks "car", not to be confused with "dog". I gave `carro` and then `coche`, which was the wrong order, so neither earned its day. Nothing on the screen says which is wanted.
- **A wrong digit or ending is a typo.** `1918` for `1914` showed the answer, and copying it took the gap from 15 days to 31. `habla` for `hablo` and `la chat` for `le chat` are typos too, unless they're on a card.
- **Spelling out an umlaut is a miss.** `Muenchen` for `München` and `schoen` for `schön` are misses, though `strasse` for `Straße` is a typo.
- **Characters that come with pasted text have to be typed as they are.** `"hi"` for `“hi”`, `well-known` for `well–known` and `i think...` for `I think…` are typos, so the card keeps coming back. `fin` for `ﬁn`, with a ligature, is a miss.
- **A prompt with ` = ` in it is split there without a word,** unless its line has a tab. `energy` is a miss for the line `E = mc² = energy`.

### What I tried
I ran the built program in tmux, and found no lost data, panic or slowness.
- Progress that was saved by builds of four earlier commits (3764e34, 631166c, 664b9bf and 1f48c99), with links, curly apostrophes and marks. Each opened with its history.
- Cards with every assigned Unicode character between them, which were met, set aside, saved and read back.
- 27 key sequences, such as both Backspaces, the keypad's Enter, Alt and function keys, mouse and focus reports, a byte that isn't UTF-8 and a paste at a verdict.
- 23 command lines and environments, closing the terminal, and a progress file that's private, reformatted, hard-linked, linked within its folder or a dangling link.
- The summary from 80 by 5 to 20 by 24, emptying the list of cards set aside, about 40 more replies, and the highlighting of 11 pairs without color.
- Answers of 30,000 characters in a comparison and a typo, and a paste of 2 MB. Each was on the screen in under a second.
