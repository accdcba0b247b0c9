"""Runs the built program on a terminal of its own, for the scripts beside this."""
import fcntl
import os
import pty
import re
import select
import struct
import subprocess
import termios

ALTERNATE_SCREEN = 1049

# A shell leaves these on: wrapping at the right edge, and showing the cursor.
USUAL_MODES = {7, 25}


def modes_after(output):
    """The terminal's modes that are on once it has been sent this."""
    modes = set(USUAL_MODES)
    for numbers, action in re.findall(rb"\x1b\[\?([\d;]+)([hl])", output):
        named = {int(number) for number in numbers.split(b";")}
        modes = modes | named if action == b"h" else modes - named
    return modes


class Program:
    def __init__(self, folder):
        self.terminal, self.device = pty.openpty()
        fcntl.ioctl(self.device, termios.TIOCSWINSZ, struct.pack("HHHH", 40, 200, 0, 0))
        self.settings = termios.tcgetattr(self.device)
        self.output = b""
        ends = dict(stdin=self.device, stdout=self.device, stderr=self.device)
        environment = {**os.environ, "TERM": "xterm-256color"}
        self.process = subprocess.Popen([os.environ["PROGRAM"], folder], env=environment, **ends)
        self.press("", "all keys")
        assert termios.tcgetattr(self.device) != self.settings, "it reads single keys"
        assert ALTERNATE_SCREEN in modes_after(self.output), "it fills the screen"

    def press(self, keys, expected):
        """Types the keys, and waits until the text is drawn."""
        os.write(self.terminal, keys.encode())
        start = len(self.output)
        while expected.encode() not in self.output[start:]:
            if not select.select([self.terminal], [], [], 60)[0]:
                self.process.kill()
                raise AssertionError(f"it didn't show {expected}, but {self.output[-2000:]}")
            self.output += os.read(self.terminal, 1 << 16)

    def finish(self, keys=""):
        """Waits for it to end and checks that the terminal is put back. Returns the exit code."""
        self.press(keys, f"\x1b[?{ALTERNATE_SCREEN}l")
        code = self.process.wait(30)
        while select.select([self.terminal], [], [], 0)[0]:
            self.output += os.read(self.terminal, 1 << 16)
        assert termios.tcgetattr(self.device) == self.settings, "typing is echoed by lines again"
        assert modes_after(self.output) == USUAL_MODES, "the shell's screen and cursor are back"
        return code

    def quit(self):
        assert self.finish("q") == 0
