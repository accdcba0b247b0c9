#!/usr/bin/env python3
"""Edits and prints patterns far larger than any garment, and says how long each step took."""
import json
import math
import os
import time

from terminal import Program


def write_flowers(folder, pieces, corners, sizes, radius, reach, margin, run=None, placed=None, folded=False):
    """Each piece is a ring of curved petals, and each edge is sewn to one on the next piece.

    With a run, it's a band along that edge so many times. Otherwise it's saved as it was before runs.
    With placed notches, each edge is free and has those. If it's folded, it's half a ring, and its last
    edge is the fold.
    """
    def corner(piece, i):
        step = math.pi / (corners - 1) if folded else 2 * math.pi / corners
        angle = step * i
        middle = angle + step / 2
        handle = {"x": round(reach * math.cos(middle), 4), "y": round(reach * math.sin(middle), 4)}
        radii = [radius - sizes + 1 + size for size in range(sizes)]
        places = [{"x": round(r * math.cos(angle), 1), "y": round(r * math.sin(angle), 1)} for r in radii]
        curve = None if folded and i == corners - 1 else {"start": handle, "end": handle}
        return {"places": places, "edge": piece * corners + i, "curve": curve}

    def edges(band, other):
        if run is None:
            return {"first": band, "second": other}
        return {"stet_version": 2, "band": band, "run": [other] * run, "percent": 300}

    seams = [
        {**edges(piece * corners + i, (piece + 1) * corners + i), "notches": 99 if i == 0 else 2}
        for piece in range(0, pieces, 2)
        for i in range(corners - folded)
    ]
    folds = [(piece + 1) * corners - 1 for piece in range(pieces) if folded]
    pattern = {
        "sizes": [f"s{size}" for size in range(sizes)],
        "base": 0,
        "pieces": [{"name": f"P{p}", "corners": [corner(p, i) for i in range(corners)]} for p in range(pieces)],
        "sewing": {"usual_margin": margin, "seams": seams, "folds": folds},
    }
    if placed:
        notches = [[edge, placed] for edge in range(pieces * corners)]
        pattern["sewing"] = {"usual_margin": margin, "placed_notches": notches}
    os.mkdir(folder)
    with open(f"{folder}/pattern.json", "w") as file:
        json.dump(pattern, file)


def timed(program, what, keys, expected):
    start = time.monotonic()
    program.press(keys, expected)
    print(f"{what}: {time.monotonic() - start:.2f} s")


def exercise(folder, last_size, places_notches=False):
    print(folder)
    program = Program(folder)
    timed(program, "2 corners selected", "\t" * 2 + "w", "US Letter")
    if places_notches:
        timed(program, "10 notches placed", "k11 12 13 14 15 16 17 18 19 20\r\x0c", "Notches at 11")
    timed(program, "2 moves and a removal", "1" + "\x1b[C" * 2 + "X", "Removed")
    timed(program, "undo, and the report", "uv", "along the stitching line")

    # Only the letters that change are sent, unless Ctrl-L draws the whole screen again.
    timed(program, "every size printed", "qP\x0c", f"size-s{last_size}.pdf")
    program.quit()


write_flowers("many", pieces=20, corners=24, sizes=10, radius=100, reach=0.4, margin=6)
exercise("many", 9)

# The whole board, with the longest handles and the widest margin.
write_flowers("wide", pieces=2, corners=4, sizes=2, radius=2000, reach=2, margin=4000)
exercise("wide", 1)

# Both again, with the longest runs.
write_flowers("many-bands", pieces=20, corners=24, sizes=10, radius=100, reach=0.4, margin=6, run=20)
exercise("many-bands", 9)
write_flowers("wide-bands", pieces=2, corners=4, sizes=2, radius=2000, reach=2, margin=4000, run=20)
exercise("wide-bands", 1)

# The first again, with the most placed notches on every edge.
ten = [1, 10, 20, 30, 40, 50, 60, 70, 80, 99]
write_flowers("many-notches", pieces=20, corners=24, sizes=10, radius=100, reach=0.4, margin=6, placed=ten)
exercise("many-notches", 9, places_notches=True)

# The first again on folds, so that every seam's margin is measured all along it.
write_flowers("many-folds", pieces=20, corners=24, sizes=10, radius=100, reach=0.4, margin=1, folded=True)
exercise("many-folds", 9)

# Pieces so small that their labels leave no room for their names.
write_flowers("cramped", pieces=20, corners=24, sizes=4, radius=7, reach=0.1, margin=1)
exercise("cramped", 3)
