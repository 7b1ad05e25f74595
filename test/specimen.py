"""Draws a made-up herbarium sheet of any size: python3 specimen.py WIDTH HEIGHT > scan.ppm"""
import math
import random
import sys

PAPER, STOCK, INK = (228, 218, 192), (247, 247, 243), (35, 33, 48)
LEAF, VEIN, STEM, HAIR = (92, 104, 56), (140, 142, 84), (104, 76, 44), (200, 184, 146)
TEXTURE = 1 << 15  # pixels of grain for each color, which spans are cut from at random


class Canvas:
    """Keeps each row as spans of color, so that a giant sheet needs little time or memory."""

    def __init__(self, width, height):
        self.width, self.height = width, height
        self.rows = [[] for _ in range(height)]
        self.random = random.Random(1)
        self.textures = {}

    def span(self, y, left, right, color):
        left, right = max(int(left), 0), min(int(right) + 1, self.width)
        if 0 <= y < self.height and left < right:
            self.rows[y].append((left, right, color))

    def oval(self, x, y, angle, length, thickness, color):
        """Fills an ellipse that starts at (x, y). A thin one serves as a line."""
        cos, sin, a, b = math.cos(angle), math.sin(angle), length / 2, thickness / 2
        x, y = x + a * cos, y + a * sin
        reach = math.hypot(a * sin, b * cos)
        for row in range(math.ceil(y - reach), math.floor(y + reach) + 1):
            middle = x + (row - y) * (a * a - b * b) * sin * cos / reach**2
            half = a * b / reach * math.sqrt(max(1 - ((row - y) / reach) ** 2, 0))
            self.span(row, middle - half, middle + half, color)

    def grain(self, color, pixels):
        if color not in self.textures:
            gauss = self.random.gauss
            shades = [gauss(0, 6 if color in (LEAF, STEM) else 2) for _ in range(TEXTURE)]
            samples = bytes(min(round(c + shade + gauss(0, 1)), 255) for shade in shades for c in color)
            self.textures[color] = samples * (self.width // TEXTURE + 2)
        start = 3 * self.random.randrange(TEXTURE)
        return self.textures[color][start:start + 3 * pixels]

    def write(self, out):
        out.write(b"P6\n%d %d\n255\n" % (self.width, self.height))
        for y, spans in enumerate(self.rows):
            aged = tuple(c - 12 * y // self.height for c in PAPER)
            row = bytearray(self.grain(aged, self.width))
            for left, right, color in spans:
                row[3 * left:3 * right] = self.grain(color, right - left)
            out.write(row)


def draw_leaf(canvas, x, y, angle, length):
    canvas.oval(x, y, angle, length, length * 0.42, LEAF)
    canvas.oval(x, y, angle, length, length / 70, VEIN)
    for i in range(1, 9):
        along = length * i / 11
        for turn in (-0.8, 0.8):
            start = (x + along * math.cos(angle), y + along * math.sin(angle))
            canvas.oval(*start, angle + turn, length / 5.5, length / 300, VEIN)


def draw(width, height):
    canvas = Canvas(width, height)
    uniform, unit = canvas.random.uniform, min(width, height)
    x = width * 0.42
    for _ in range(600):
        angle = canvas.random.choice((-0.6, math.pi + 0.6)) + uniform(-0.3, 0.3)
        canvas.oval(x, height * uniform(0.15, 0.85), angle, unit * uniform(0.015, 0.035), 1, HAIR)
    canvas.oval(x, height * 0.1, math.pi / 2, height * 0.8, unit / 60, STEM)
    for i in range(8):
        angle = (math.pi + 0.5 if i % 2 else -0.5) + uniform(-0.15, 0.15)
        draw_leaf(canvas, x, height * (0.17 + 0.075 * i), angle, unit * (0.22 + 0.025 * i))
    for y in range(int(height * 0.8), int(height * 0.96)):
        canvas.span(y, width * 0.6, width * 0.95, STOCK)
    for line in range(6):
        for _ in range(90):
            at = (width * uniform(0.63, 0.92), height * (0.815 + 0.023 * line))
            canvas.oval(*at, uniform(0.9, 2.2), unit / 70, unit / 900, INK)
    return canvas


if __name__ == "__main__":
    draw(int(sys.argv[1]), int(sys.argv[2])).write(sys.stdout.buffer)
