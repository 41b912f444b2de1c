"""Runs the built program on a terminal of its own, for the scripts beside this file."""
import os
import pty
import select
import subprocess
import termios


class Program:
    """Use this in a `with`, which kills the program if a check fails."""

    def __init__(self, arguments, columns=80, rows=24, seconds_to_wait=60):
        self.seconds_to_wait = seconds_to_wait
        self.terminal, theirs = pty.openpty()
        termios.tcsetwinsize(theirs, (rows, columns))
        self.process = subprocess.Popen(
            [os.environ["PROGRAM"], *arguments],
            stdin=theirs,
            stdout=theirs,
            env={**os.environ, "TERM": "xterm-256color"},
        )
        os.close(theirs)

    def __enter__(self):
        return self

    def __exit__(self, *_):
        self.process.kill()
        os.close(self.terminal)

    def press(self, keys):
        os.write(self.terminal, keys)

    def wait_for(self, *texts):
        drawn = b""
        while not all(text in drawn for text in texts):
            ready, _, _ = select.select([self.terminal], [], [], self.seconds_to_wait)
            assert ready, f"{self.process.args[1:]} didn't show {texts}"
            drawn += os.read(self.terminal, 1 << 16)

    def quit(self):
        self.press(b"q")
        self.wait_for(b"\x1b[?1049l")  # This puts the shell's screen back.
        assert self.process.wait(30) == 0
