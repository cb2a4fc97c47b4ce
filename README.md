# Cards You Mix Up

A typed flashcard trainer for the terminal. When your wrong answer belongs to another card, it links the two and teaches them side by side, with their differences highlighted, until you've got each one right on two different days.

    stet build
    tmp/main decks/spanish.txt

To see a mix-up, answer the first card with `estar`.

| Key | What it does |
|-|-|
| Enter | Submits your reply, or goes on. A blank reply shows the answer, and counts as a miss |
| `t` or `m` | Says whether a reply such as `pero` for `perro` was a typo or a mix-up |
| Tab | Shows or hides the summary: clusters of tangled cards, which the arrows scroll, and the coming week's reviews |
| Esc | Quits |

A card that you get right comes back after 1 day, then 3, 7, 15 and so on. A miss starts that again. A typo costs nothing, and the card is asked again.

## Decks
A deck is a UTF-8 text file with a card on each line: a prompt, then ` = ` or a tab, then the answer. Blank lines and lines that begin with `#` are skipped.

    # These two share a prompt, so either answer is accepted.
    car = coche
    car = carro
    dog = perro

Case and extra spaces don't count in a reply, but accents do.

## Your progress
It's saved after every reply, in `~/.local/share/mixup/progress.json`, or under `$XDG_DATA_HOME` if that's set. The deck is never changed. For another learner, or a second trainer at the same time, choose another folder:

    tmp/main decks/spanish.txt --data ~/mixup-for-bob

## What's proved
These are about texts once their case and spacing have been evened out. That step is only tested.
- A reply is accepted exactly when it's the answer on some card with that prompt.
- A reply that's one slip from an accepted answer (a wrong, extra or missing character, or two neighbors swapped) makes no link, unless you say that it was a mix-up. That mistakes in accents are treated the same way is only tested.
- A reply that's another card's answer, and is neither accepted nor such a typo, links the two cards and puts their contrast round next. No other reply makes a link by itself.
- Recording a right answer closes a confusion exactly when each of its cards has then been right on two different days. A miss closes none, and mixing the pair up again clears its days.
- A review that was due and succeeds gets a longer gap, early practice leaves the gap alone, and a missed card is due that day.

## What's only tested
- Reading a deck, the order of a sitting, and the contrast rounds on later days.
- That a sitting records each right answer for the right card and day. Generated sittings are compared with a plain model.
- The summary, the highlighting, the screens and the keys.
- Saving and loading, which are tried with kills, power cuts, a full disk, a damaged file and two trainers at once.
- The built program is run on a terminal over two days, and with a deck of 100,000 cards.
