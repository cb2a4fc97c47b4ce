#!/usr/bin/env python3
"""Mixes up two cards, and untangles them on a later day."""
import json
from terminal import Trainer


def confusions():
    with open("mixup/progress.json") as file:
        return json.load(file)["confusions"]


with open("deck.txt", "w") as deck:
    deck.write("dog = perro\ncat = gato\n")

# These two zones are 26 hours apart, so the second always has a later date.
trainer = Trainer("deck.txt", zone="WEST12")
trainer.wait_for("dog")
trainer.press("gato\r", "now linked")
trainer.press("\r", "see how they differ")
trainer.press("\rperro\r\rgato\r\r", "2 cards, 1 mix-up")
trainer.quit()
assert len(confusions()) == 1

trainer = Trainer("deck.txt", zone="EAST-14")
trainer.wait_for("Contrast round")
trainer.press("perro\r\rgato\r", "Untangled: perro and gato")
trainer.quit()
assert confusions() == []
