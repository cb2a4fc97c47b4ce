# Cards You Mix Up

A typed flashcard trainer for the terminal.

## Decks
A deck is a UTF-8 text file with a card on each line: a prompt, then ` = ` or a tab, then the answer. Blank lines and lines that begin with `#` are skipped.
