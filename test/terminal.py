"""Runs the built program, $PROGRAM, on a pseudo-terminal, for the scripts in this folder."""
import fcntl
import os
import pty
import re
import select
import struct
import subprocess
import termios
import time


def words_in(output):
    """Drops the styles, and turns cursor moves and runs of blanks into single spaces."""
    text = re.sub(r"\x1b\[[\d;]*m", "", output.decode(errors="replace"))
    return " ".join(re.sub(r"\x1b\[[\d;?]*[A-Za-z]", " ", text).split())


class Terminal:
    def __init__(self, *arguments, columns=80, rows=24):
        self.keyboard, screen = pty.openpty()
        fcntl.ioctl(screen, termios.TIOCSWINSZ, struct.pack("4H", rows, columns, 0, 0))
        self.program = subprocess.Popen(
            [os.environ["PROGRAM"], *arguments],
            stdin=screen,
            stdout=screen,
            env={**os.environ, "TZ": "UTC", "TERM": "xterm-256color"},
        )
        os.close(screen)

    def __enter__(self):
        return self

    def __exit__(self, *_):
        self.program.kill()
        self.program.wait()

    def press(self, keys):
        os.write(self.keyboard, keys.encode())

    def wait_for(self, *texts, seconds=30):
        """Waits until the screen shows one of the texts."""
        deadline = time.monotonic() + seconds
        output = b""
        while not any(text in words_in(output) for text in texts):
            assert time.monotonic() < deadline, f"it didn't show {texts}: {words_in(output)[-2000:]}"
            self.press("\x0c")  # Ctrl-L redraws all of the screen, and not just what has changed.
            while select.select([self.keyboard], [], [], 0.1)[0]:
                output += os.read(self.keyboard, 1 << 16)

    def time_key(self, key, text):
        """Returns the seconds that a key takes to bring this text onto the screen."""
        while select.select([self.keyboard], [], [], 0.1)[0]:
            os.read(self.keyboard, 1 << 16)
        started, output = time.monotonic(), b""
        self.press(key)
        while text not in words_in(output):
            assert time.monotonic() < started + 30, f"it didn't show {text}: {words_in(output)[-2000:]}"
            if select.select([self.keyboard], [], [], 0.1)[0]:
                output += os.read(self.keyboard, 1 << 16)
        return time.monotonic() - started

    def quit(self):
        self.press("q")
        try:
            while os.read(self.keyboard, 1 << 16):
                pass
        except OSError:
            pass  # On Linux, this is how a read says that the program has closed the terminal.
        assert self.program.wait() == 0
