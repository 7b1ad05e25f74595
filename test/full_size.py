#!/usr/bin/env python3
"""Runs the built program on a whole sheet at 600 dpi, and checks its memory, reads and windows."""
import filecmp
import os
import random
import re
import shutil
import signal
import struct
import subprocess
import sys
import time
import zlib

WIDTH, HEIGHT = 7000, 10000
SCAN_BYTES = WIDTH * HEIGHT * 3
PROGRAM = os.environ["PROGRAM"]
os.environ["STET_CORES"] = "4"  # README.md's figures are for four cores.


def run(*arguments, exit_code=0, max_memory=SCAN_BYTES / 4, stdin=None, cores=4):
    """Runs a command, checks its exit code and its peak memory, and returns its messages."""
    process = subprocess.Popen([PROGRAM, *arguments], stdin=stdin, stderr=subprocess.PIPE,
                               text=True, env={**os.environ, "STET_CORES": str(cores)})
    messages = process.stderr.read()
    _, status, usage = os.wait4(process.pid, 0)
    assert os.waitstatus_to_exitcode(status) == exit_code, (arguments, messages)
    peak = usage.ru_maxrss * (1 if sys.platform == "darwin" else 1024)
    assert peak < max_memory, (arguments, peak)
    return messages


def crop(path, x, y, width, height):
    with open(path, "rb") as file:
        _, size, _ = file.readline(), file.readline(), file.readline()
        start, full_width = file.tell(), int(size.split()[0])
        offsets = (start + (row * full_width + x) * 3 for row in range(y, y + height))
        return [os.pread(file.fileno(), width * 3, offset) for offset in offsets]


def check_windows(zoom, choose):
    run("extract", "sheet.herb", "whole.ppm", "--force", "-z", str(zoom))
    full_width, full_height = -(-WIDTH >> zoom), -(-HEIGHT >> zoom)
    for _ in range(25):
        x, y = choose(full_width), choose(full_height)
        width, height = min(1 + choose(400), full_width - x), min(1 + choose(400), full_height - y)
        window = f"{x},{y},{width},{height}"
        stats = run("extract", "sheet.herb", "part.ppm", "--force",
                    "-z", str(zoom), "-w", window, "--stats")
        alone, within = crop("part.ppm", 0, 0, width, height), crop("whole.ppm", x, y, width, height)
        assert alone == within, (zoom, window)
        bytes_read, size = map(int, re.findall(r"\d+", stats.replace(",", "")))
        assert bytes_read < size / 25, (zoom, window, stats)


def check_piped_scan():
    """A piped scan gives the same sheet, and isn't held in memory."""
    for arguments in (["pack", "-", "piped.herb"], ["verify", "sheet.herb", "-"]):
        with subprocess.Popen(["cat", "scan.ppm"], stdout=subprocess.PIPE) as converter:
            run(*arguments, stdin=converter.stdout)
    assert filecmp.cmp("piped.herb", "sheet.herb", shallow=False)


def check_forged_width(width, message):
    """A header that lies about the width is refused before memory is set aside for that width."""
    shutil.copy("sheet.herb", "forged.herb")
    with open("forged.herb", "r+b") as file:
        header = bytearray(file.read(31))
        struct.pack_into("<II", header, 8, width, 1)
        file.seek(0)
        file.write(header + struct.pack("<I", zlib.crc32(header)))
    assert message in run("extract", "forged.herb", "forged.ppm", exit_code=1)


def check_wide_scan():
    """A scan of 9 MB that's all one row is refused before memory is set aside for its width."""
    with open("wide.ppm", "wb") as file:
        file.write(b"P6\n3000000 1\n255\n" + b"x" * 9_000_000)
    assert "131,072 pixels wide" in run("pack", "wide.ppm", "wide.herb", exit_code=1)


def check_damaged_label_count():
    """One flipped bit counts 64 MB of labels, which aren't read though the file is long enough."""
    shutil.copy("sheet.herb", "flipped.herb")
    with open("flipped.herb", "r+b") as file:
        file.seek(23)
        file.write(struct.pack("<I", 1 << 22))
        file.truncate(1 << 27)
    assert "256 marked labels" in run("info", "flipped.herb", exit_code=1)


def check_at_the_caps():
    """The widest scan, all noise and with every option, takes the memory that README.md gives."""
    width, height = 131_072, 256
    with open("widest.ppm", "wb") as file:
        file.write(f"P6\n{width} {height}\n255\n".encode())
        for row in range(height):
            file.write(random.Random(row).randbytes(width * 3))
    labels = [f"--label={512 * i},0,9,9" for i in range(256)]
    plants = [f"--plant={512 * i + 5},0,9,{height}" for i in range(256)]
    for options in (labels, [*labels, *plants, "--fringe=256"]):
        run("pack", "widest.ppm", "widest.herb", "--force", *options, max_memory=250e6)
        run("extract", "widest.herb", "/dev/null", max_memory=250e6)
        run("verify", "widest.herb", "widest.ppm", max_memory=250e6)


def check_many_cores():
    """Every command keeps to its memory on any number of cores, and the sheet is the same."""
    with open("black.ppm", "wb") as file:
        file.write(b"P6\n131072 4096\n255\n")
        file.truncate(file.tell() + 131_072 * 4096 * 3)
    for cores in (3, 64):
        run("pack", "scan.ppm", "other.herb", "--force", cores=cores)
        assert filecmp.cmp("other.herb", "sheet.herb", shallow=False), cores
        run("pack", "scan.ppm", "other.herb", "--force", "--fringe=256", cores=cores)
        run("verify", "other.herb", "scan.ppm", cores=cores)
        run("extract", "other.herb", "/dev/null", cores=cores)
    for cores in (64, 256):
        run("pack", "black.ppm", "/dev/null", "--paper-color=0,0,0", cores=cores, max_memory=200e6)


def cost(*arguments):
    """The least processor time and memory of three runs, which a busy machine hardly changes."""
    usages = []
    for _ in range(3):
        process = subprocess.Popen([PROGRAM, *arguments])
        _, status, usage = os.wait4(process.pid, 0)
        assert status == 0, arguments
        usages.append((usage.ru_utime + usage.ru_stime, usage.ru_maxrss))
    return [min(measures) for measures in zip(*usages)]


def check_widest_fringe():
    """The widest fringe takes at most three times the time and memory, and stays near the plant."""
    costs = [cost("pack", "scan.ppm", "fringed.herb", "--force", "--fringe", distance)
             + cost("verify", "fringed.herb", "scan.ppm") for distance in ("0", "256")]
    assert all(fringed < 3 * plain for plain, fringed in zip(*costs)), costs
    assert os.path.getsize("fringed.herb") < 1.4 * os.path.getsize("sheet.herb")


def check_interruption(command, source, number):
    """A run that's stopped as it writes leaves nothing behind."""
    os.mkdir("stopped")
    # A script that's run in the background inherits SIGINT as ignored, which a terminal wouldn't.
    process = subprocess.Popen([PROGRAM, command, source, "stopped/out"],
                               env={**os.environ, "STET_CORES": "1"}, stderr=subprocess.DEVNULL,
                               preexec_fn=lambda: signal.signal(number, signal.SIG_DFL))
    while not os.listdir("stopped") and process.poll() is None:
        time.sleep(0.001)
    process.send_signal(number)
    assert process.wait() == -number, (command, number)
    assert os.listdir("stopped") == [], (command, number)
    os.rmdir("stopped")


with open("scan.ppm", "wb") as scan:
    drawer = os.path.join(os.path.dirname(__file__), "specimen.py")
    subprocess.run([sys.executable, drawer, str(WIDTH), str(HEIGHT)], stdout=scan, check=True)

run("pack", "scan.ppm", "sheet.herb")
assert os.path.getsize("sheet.herb") < SCAN_BYTES / 14
run("verify", "sheet.herb", "scan.ppm")
for zoom in range(9):
    check_windows(zoom, random.Random(zoom).randrange)
check_piped_scan()
check_forged_width(1 << 17, "damaged or cut short")
check_forged_width(1 << 19, "131,072 pixels wide, or its header is damaged")
check_wide_scan()
check_damaged_label_count()
check_at_the_caps()
check_many_cores()
check_widest_fringe()
for number in (signal.SIGINT, signal.SIGTERM, signal.SIGHUP):
    check_interruption("pack", "scan.ppm", number)
    check_interruption("extract", "sheet.herb", number)
