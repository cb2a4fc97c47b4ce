#!/usr/bin/env python3
"""Moves the progress file to another folder, and leaves a symbolic link in its place."""
import os
import subprocess
from terminal import Trainer

with open("deck.txt", "w") as deck:
    deck.write("dog = perro\ncat = gato\n")

trainer = Trainer("deck.txt")
trainer.wait_for("dog")
trainer.press("perro\r", "Correct")
trainer.quit()

os.mkdir("elsewhere")
os.rename("mixup/progress.json", "elsewhere/progress.json")
os.symlink("../elsewhere/progress.json", "mixup/progress.json")
with open("elsewhere/progress.json") as file:
    saved = file.read()

command = [os.environ["PROGRAM"], "deck.txt", "--data", "mixup"]
refused = subprocess.run(command, capture_output=True, text=True, timeout=30)
assert refused.returncode == 1 and "can't read progress.json" in refused.stderr, refused
assert os.path.islink("mixup/progress.json")
with open("elsewhere/progress.json") as file:
    assert file.read() == saved
