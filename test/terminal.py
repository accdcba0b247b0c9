"""Runs the built program on a terminal of its own, for the scripts beside this."""
import fcntl
import os
import pty
import select
import struct
import subprocess
import termios


class Program:
    def __init__(self, folder):
        self.terminal, self.device = pty.openpty()
        fcntl.ioctl(self.device, termios.TIOCSWINSZ, struct.pack("HHHH", 40, 200, 0, 0))
        self.settings = termios.tcgetattr(self.device)
        ends = dict(stdin=self.device, stdout=self.device, stderr=self.device)
        environment = {**os.environ, "TERM": "xterm-256color"}
        self.process = subprocess.Popen([os.environ["PROGRAM"], folder], env=environment, **ends)
        self.press("", "all keys")

    def press(self, keys, expected):
        """Types the keys, and waits until the text is drawn."""
        os.write(self.terminal, keys.encode())
        output = b""
        while expected.encode() not in output:
            if not select.select([self.terminal], [], [], 60)[0]:
                self.process.kill()
                raise AssertionError(f"it didn't show {expected}, but {output[-2000:]}")
            output += os.read(self.terminal, 1 << 16)

    def quit(self):
        self.press("q", "\x1b[?1049l")
        assert self.process.wait(30) == 0
        assert termios.tcgetattr(self.device) == self.settings, "the terminal is put back"
