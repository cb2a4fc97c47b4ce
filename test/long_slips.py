#!/usr/bin/env python3
"""Looks for a slip in replies of 30,000 characters, and among 100,000 accepted answers."""
import shutil
import time
from terminal import Trainer

one_prompt = "".join(f"asked = answer {n}\n" for n in range(100_000))
long = "palabra " * 3750
for cards, reply, expected in [
    (f"asked = {long}a casa\nother = {long}casa\n", f"{long} casa", "Was it a typo"),
    (f"asked = {long}a casa\nother = {long}casa\n", f"{long}casa", "now linked"),
    (f"asked = {'a ' * 15_001}\nother = {'a ' * 15_000}\n", "a " * 14_999 + "a", "now linked"),
    (f"asked = {long}palabra\nother = {long}\n", long, "now linked"),
    ("asked = voy a\nother = voy\n", "voy" + "." * 30_000, "now linked"),
    (f"{one_prompt}other = answer xy\n", "answer xy", "now linked"),
]:
    with open("deck.txt", "w") as deck:
        deck.write(cards)

    trainer = Trainer("deck.txt")
    trainer.wait_for("to go")
    began = time.monotonic()
    trainer.press(f"\x1b[200~{reply}\x1b[201~\r", expected)  # The reply is pasted.
    print(f"{reply[-20:]!r}: {time.monotonic() - began:.2f} s")
    trainer.quit()
    shutil.rmtree("mixup")
