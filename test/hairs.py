#!/usr/bin/env python3
"""Checks what README.md says of how faint a hair can be lost, and of which limit keeps it."""
import os
import subprocess

PROGRAM = os.environ["PROGRAM"]
SIDE, HEADER = 512, b"P6\n512 512\n255\n"
PAPER = bytes([228, 218, 192])
STEM = [(x, y) for y in range(32, 480) for x in range(240, 256)]
HAIRS = [(x, y) for y in range(128, 384, 2) for x in range(256, 336)]


def pixel(x, y):
    return slice(3 * (y * SIDE + x), 3 * (y * SIDE + x + 1))


def count_lost(contrast, *options):
    """Packs a hairy stem, and counts the hairs' pixels that match the paper above and below."""
    scan = bytearray(PAPER * SIDE * SIDE)
    for places, color in (STEM, [104, 76, 44]), (HAIRS, [sample - contrast for sample in PAPER]):
        for x, y in places:
            scan[pixel(x, y)] = color
    subprocess.run([PROGRAM, "pack", "-", "sheet", "--force", *options],
                   input=HEADER + scan, check=True)
    seen = subprocess.check_output([PROGRAM, "extract", "sheet", "-"])[len(HEADER):]
    return sum(seen[pixel(x, y - 1)] == seen[pixel(x, y)] == seen[pixel(x, y + 1)]
               for x, y in HAIRS)


assert count_lost(6, "--fringe=100") == 9072
for most, *options in (6, "--fringe=100"), (20,), (24, "--tolerance=30"):
    assert count_lost(most, *options) > 0 == count_lost(most + 1, *options), options
for contrast in range(1, 31):
    limit = (contrast - 1) // 2
    assert count_lost(contrast, "--fringe=100", f"--plant-limit={limit}") == 0, contrast
