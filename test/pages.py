#!/usr/bin/env python3
"""Draws a blanket in the built program, prints it, and measures the pages as if taped together.

This reads the PDF by its own cross-reference table, and shares no code with the program.
"""
import math
import re

from terminal import Program

MM_PER_POINT = 25.4 / 72


def read_objects(path):
    data = open(path, encoding="ascii").read()
    table = data[int(data.split("startxref")[-1].split()[0]):].split("trailer")[0]
    objects = {}
    for number, row in enumerate(table.splitlines()[3:], 1):
        head, body = data[int(row[:10]):].split("\n", 1)
        assert head == f"{number} 0 obj"
        objects[number] = body.split("\nendobj")[0]
    return objects


def linked(objects, body, key):
    return objects[int(re.search(key + r" (\d+) 0 R", body)[1])]


def stream(body):
    head, rest = body.split("\nstream\n")
    length = int(re.search(r"/Length (\d+)", head)[1])
    assert rest[length:] == "\nendstream"
    return rest[:length]


def numbers(pattern, text):
    return [float(word) for word in re.search(pattern, text)[1].split()]


def shapes(content):
    """Returns each line's kind and its points."""
    found, points, kind = [], [], None
    for line in content.splitlines():
        words = line.split()
        if words[-1] == "d":
            kind = "cut" if words[0] == "0.45" else "stitch" if "[2" in line else "mark"
        elif words[-1] in ("m", "l"):
            points.append((float(words[0]), float(words[1])))
        elif words[-1] in ("S", "f"):
            found.append((kind if words[-1] == "S" else "notch", points))
            points = []
    return found


def tape_together(path, paper):
    """Checks that the pages show one drawing with no gap or overlap, and returns its shapes."""
    objects = read_objects(path)
    kids = re.findall(r"(\d+) 0 R", linked(objects, objects[1], "/Pages"))
    shown = []
    for kid in kids:
        page = objects[int(kid)]
        media = numbers(r"/MediaBox \[0 0 (.*?)\]", page)
        assert math.dist([side * MM_PER_POINT for side in media], paper) < 0.01
        content = stream(linked(objects, page, "/Contents"))
        across, _, _, up, _, _ = numbers(r"^(.*?) cm", content)
        assert abs(across * MM_PER_POINT - 1) < 1e-6 and across == up, "a unit is a millimeter"

        x, y, width, height = numbers(r"q (.*?) re W n", content)
        assert min(x, y, paper[0] - x - width, paper[1] - y - height) >= 10, "a printer can reach it"
        origin = numbers(r"1 0 0 1 (.*?) cm /Figure0 Do", content)
        shown.append((round(x - origin[0], 3), round(y - origin[1], 3)))

    # The pages come in reading order, and each begins just where its neighbor ends.
    columns, rows = len({x for x, _ in shown}), len({y for _, y in shown})
    assert shown == [(c * width, r * height) for r in reversed(range(rows)) for c in range(columns)]

    figure = linked(objects, linked(objects, page, "/Resources"), "/Figure0")
    assert numbers(r"/BBox \[0 0 (.*?)\]", figure) == [columns * width, rows * height]
    drawn = shapes(stream(figure))
    assert all(0 < x < columns * width and 0 < y < rows * height for _, line in drawn for x, y in line)
    return drawn


def check_size(name, paper, width, height):
    drawn = tape_together(f"blanket/size-{name}.pdf", paper)
    [cut] = [line for kind, line in drawn if kind == "cut"]
    bottom, right, top = [line for kind, line in drawn if kind == "stitch"]
    for line, length in ((bottom, width), (right, height), (top, width)):
        assert abs(math.dist(*line) - length) < 0.002

    # The fold on the left has no margin, the right has the usual 6 mm, and the seam has 8.
    x, y = bottom[0]
    xs, ys = [px - x for px, _ in cut], [py - y for _, py in cut]
    assert math.dist((min(xs), max(xs), min(ys), max(ys)), (0, width + 6, -8, height + 8)) < 0.005

    tips = sorted((line[1][0] - x, line[1][1] - y) for kind, line in drawn if kind == "notch")
    wanted = sorted((width * third / 3, tip) for third in (1, 2) for tip in (-11, height + 11))
    assert len(tips) == 4 and all(math.dist(*pair) < 0.005 for pair in zip(tips, wanted))


program = Program("blanket")
program.press("nBlanket\r t400 0\rt400 500\rt0 500\r\r", "Corner 1 at")
program.press("s\t\t\r+m8\rg30 40\r\tfg0 40\r\t\tg30 0\r", "Moves 30 0 per size")
program.press("P", "size-2000-g.pdf")
for step, name in enumerate(["500-g", "1000-g", "1500-g", "2000-g"], -2):
    check_size(name, (210, 297), 400 + 30 * step, 500 + 40 * step)

program.press("w", "US Letter")
program.press("p", "size-1500-g.pdf")
check_size("1500-g", (215.9, 279.4), 400, 500)
program.quit()
