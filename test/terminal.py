"""Runs the built program, $PROGRAM, on a pseudo-terminal."""
import fcntl
import os
import pty
import re
import select
import struct
import subprocess
import termios


class Trainer:
    def __init__(self, *arguments, zone="UTC"):
        self.keyboard, terminal = pty.openpty()
        fcntl.ioctl(terminal, termios.TIOCSWINSZ, struct.pack("4H", 24, 80, 0, 0))
        self.process = subprocess.Popen(
            [os.environ["PROGRAM"], *arguments],
            stdin=terminal,
            stdout=terminal,
            env={**os.environ, "TZ": zone, "XDG_DATA_HOME": os.getcwd()},
        )
        os.close(terminal)

    def read(self):
        assert select.select([self.keyboard], [], [], 30)[0], "the program has stopped drawing"
        try:
            return os.read(self.keyboard, 65536)
        except OSError:
            return b""  # On Linux, this is how a read says that the program has closed the terminal.

    def press(self, keys, expected):
        """Types the keys, and waits until the text is drawn."""
        # Only what has changed is drawn, so Ctrl-L asks for the whole screen.
        os.write(self.keyboard, keys.encode() + b"\x0c")
        self.wait_for(expected)

    def wait_for(self, expected):
        drawn = b""
        while expected.encode() not in re.sub(rb"\x1b\[[0-9;]*m", b"", drawn):
            more = self.read()
            assert more, f"it ended without showing {expected!r}: {drawn!r}"
            drawn += more

    def quit(self):
        os.write(self.keyboard, b"\x1b")
        while self.read():
            pass
        assert self.process.wait() == 0
