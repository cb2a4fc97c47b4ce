#!/usr/bin/env python3
"""Gives each kind of reply, without its marks, in a deck of 100,000 punctuated phrases."""
import time
from terminal import Trainer

with open("deck.txt", "w", encoding="utf-8") as deck:
    deck.writelines(f"Where is room {n}? = ¿Dónde está, señor, la sala {n}?\n" for n in range(100_000))

trainer = Trainer("deck.txt")
trainer.wait_for("20 to go")
for keys, expected in [
    ("dónde está señor la sala 0\r", "Correct"),
    ("\rdonde esta senor la sala 1\r", "Just a typo"),
    ("\rno sé\r", "Not this time"),
    ("\rdónde está señor la sala 93\r", "Was it a typo"),
    ("t\rdónde está señor la sala 99999\r", "now linked"),
    ("\r", "¿Dónde está, señor, la sala 99999?"),
]:
    began = time.monotonic()
    trainer.press(keys, expected)
    print(f"{keys!r}: {time.monotonic() - began:.2f} s")

trainer.quit()
