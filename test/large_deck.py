#!/usr/bin/env python3
"""Practices with 100,000 cards that are all due, of which 5,000 are tangled in one cluster."""
import json
import os
import time
from terminal import Trainer

cards = [{"prompt": f"prompt {n}", "answer": f"answer {n}"} for n in range(100_000)]
with open("deck.txt", "w") as deck:
    deck.writelines(f"{card['prompt']} = {card['answer']}\n" for card in cards)

os.mkdir("mixup")
with open("mixup/progress.json", "w") as file:
    schedules = [[card, {"reviewed": "2020-01-01", "gap": 3}] for card in cards]
    confusions = [
        {"first": {"card": first}, "second": {"card": second}, "mixed_up_on": "2020-01-01"}
        for first, second in zip(cards, cards[1:5000])
    ]
    json.dump({"schedules": schedules, "confusions": confusions}, file)

began = time.monotonic()
trainer = Trainer("deck.txt")
trainer.wait_for("prompt 0")
print(f"start: {time.monotonic() - began:.2f} s")

for keys, expected in [
    ("ans", "│ ans"),
    ("wer 0\r", "Correct"),
    ("\ranswer 99999\r", "now linked"),
    ("\r", "see how they differ"),
    ("\t", "5,001 cards, 5,000 mix-ups"),
    ("\x1b[F", "prompt 99999"),  # End scrolls to the cluster's last card.
]:
    began = time.monotonic()
    trainer.press(keys, expected)
    print(f"{keys!r}: {time.monotonic() - began:.2f} s")

trainer.quit()
