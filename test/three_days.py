#!/usr/bin/env python3
"""Mixes up two cards, and untangles them on two later days."""
import json
import re
from terminal import Trainer


def confusions():
    with open("mixup/progress.json") as file:
        return json.load(file)["confusions"]


with open("deck.txt", "w") as deck:
    deck.write("dog = perro\ncat = gato\n")

trainer = Trainer("deck.txt")
trainer.wait_for("dog")
trainer.press("gato\r", "now linked")
trainer.press("\r", "see how they differ")
trainer.press("\rperro\r", "perro earned no day")
trainer.press("\rgato\r\r", "2 cards, 1 mix-up")
trainer.quit()
assert len(confusions()) == 1

# Time zones only give two dates for certain, so that sitting is moved into the past.
with open("mixup/progress.json") as file:
    saved = file.read()
with open("mixup/progress.json", "w") as file:
    file.write(re.sub(r"\d{4}-\d\d-\d\d", "2020-01-01", saved))

# These two zones are 26 hours apart, so the second always has a later date.
trainer = Trainer("deck.txt", zone="WEST12")
trainer.wait_for("Contrast round")
trainer.press("perro\r\rgato\r\r\r", "●○")
trainer.quit()
assert len(confusions()) == 1

trainer = Trainer("deck.txt", zone="EAST-14")
trainer.wait_for("Contrast round")
trainer.press("perro\r\rgato\r", "Untangled: perro and gato")
trainer.quit()
assert confusions() == []
