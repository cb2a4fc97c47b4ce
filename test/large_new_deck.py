#!/usr/bin/env python3
"""Starts on 100,000 new cards: 20 a day, then all at once, and then with all of them set aside."""
import json
import time
from terminal import Trainer


def timed(trainer, steps):
    for keys, expected in steps:
        began = time.monotonic()
        trainer.press(keys, expected)
        print(f"{keys!r}: {time.monotonic() - began:.2f} s")
    trainer.quit()


cards = [{"prompt": f"prompt {n}", "answer": f"answer {n}"} for n in range(100_000)]
with open("deck.txt", "w") as deck:
    deck.writelines(f"{card['prompt']} = {card['answer']}\n" for card in cards)

trainer = Trainer("deck.txt")
trainer.wait_for("20 to go")
for card in cards[:20]:
    trainer.press(f"{card['answer']}\r", "Correct")
    trainer.press("\r", "to go")
timed(trainer, [("", "Nothing more is due"), ("", "99,980 new cards waiting")])

trainer = Trainer("deck.txt", "--teach", "--new", "99999")
trainer.wait_for("99,979 to go")
timed(trainer, [
    ("s", "answer 21"),
    ("\r" * 5, "Your answer"),
    ("answer 99999\r", "now linked"),
    ("s", "99,978 to go"),
    ("\ts", "prompt 20"),
    ("\r\r", "No card is set aside"),
    ("\t\t", "99,980 to go"),  # The round is back, and prompt 20 has the last new card's place.
])

with open("mixup/progress.json", "w") as file:
    json.dump({"aside": cards}, file)

trainer = Trainer("deck.txt")
trainer.wait_for("100,000 cards set aside")
timed(trainer, [("s\x1b[F", "prompt 99999"), ("\r\t", "More is due"), ("\r", "prompt 99999")])
