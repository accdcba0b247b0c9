#!/usr/bin/env python3
"""Stops the built program in each way, and checks that it saves and puts the terminal back."""
import json
import os
import resource
import signal

from terminal import Program

SIGNALS = [signal.SIGTERM, signal.SIGINT, signal.SIGHUP, signal.SIGQUIT]

# A job in the background may be ignoring some of these, and the program would inherit that.
for each in SIGNALS:
    signal.signal(each, signal.SIG_DFL)
resource.setrlimit(resource.RLIMIT_CORE, (0, 0))


def start_editing(folder, keys="", expected="Sleeve"):
    program = Program(folder)
    program.press("e" + keys, expected)
    return program


def check_saved(folder):
    with open(f"{folder}/pattern.json") as file:
        assert [piece["name"] for piece in json.load(file)["pieces"]] == ["Front", "Back", "Sleeve"]


# An open question has a cursor of its own.
for screen, keys, expected in [("picture", "", "Sleeve"), ("question", "t", "Enter accepts")]:
    for each in SIGNALS:
        folder = f"{screen}-{each.name}"
        program = start_editing(folder, keys, expected)
        program.process.send_signal(each)
        assert program.finish() == -each, f"it ends by {each.name}"
        check_saved(folder)

    folder = f"{screen}-ctrl-c"
    assert start_editing(folder, keys, expected).finish("\x03") == 130
    check_saved(folder)

# When the window is closed, there's no terminal to put back.
program = start_editing("closed")
os.close(program.terminal)
assert program.process.wait(30) == -signal.SIGHUP
check_saved("closed")
