# Reviews

## 2027-01-08, at 9c0eda3

One minor bug. Nothing that I tried broke SPEC.md's three rules or the ticket's must-hold.

Below, scan.ppm is from `python3 test/specimen.py 700 1000`, and sheet.herb is that scan packed with no options.

### Bug: a refusal is written into the input that it protects

    herbarium pack scan.ppm - >> scan.ppm 2>&1

**The right answer** is exit 2, with scan.ppm unchanged. NOTES.md's rule 6 says that a run that fails never harms the scan, and README.md that no command writes to its own input, even through `>>`.

**The program** exits 2, but adds the line `herbarium: the output would overwrite the input` to the scan, which grows from 2,100,016 bytes to 2,100,064. From then on, `pack` and `verify` refuse it as having too many bytes. It takes a slip in the shell, and cutting off those 48 bytes mends it.

These also spoil their input:

- `verify sheet.herb scan.ppm >> scan.ppm 2>&1` and `pack - - < scan.ppm >> scan.ppm 2>&1`.
- `info sheet.herb &>> sheet.herb`. The sheet is then refused as damaged.
- `extract sheet.herb out.ppm --stats 2>> sheet.herb`, which does the same and exits 0.
- `pack scan.ppm - 1<> scan.ppm 2>&1`, which overwrites the header and the first pixels.

### For the owner to decide

README.md or NOTES.md names each of these gaps. I saw each one happen, and each could hurt a user.

1. **`--force` can destroy the scan that feeds a pipe.** `cat scan.ppm | herbarium pack - scan.ppm --force` exits 0, and the master is now a lossy sheet. By name or with `<`, that's refused.
2. **A sheet that's saved while `pack` waits for a converter is replaced without `--force`.** I started `(sleep 1; cat scan.ppm) | herbarium pack - a.herb`, and meanwhile packed and verified another scan as a.herb. All three exited 0, and the verified sheet was lost. You accepted looking just once, but that was before a run could wait on a pipe.
3. **A white backdrop is taken for the paper.** I used 512 by 512 of paper 228,218,192, with 250,250,250 showing 16 pixels deep. Its middle 256 by 256 was a petal of 247,247,243, with veins of 238,238,238. The petal's 16 tiles are blank, its veins are gone, and `verify` passes. `--paper-color` keeps them.
4. **A mix of two version 1 sheets can be shown as the specimen.** With the build at c1e0beb, I packed scan.ppm with no options and with `--plant-limit 1`, and put the first's 31-byte header on the rest of the second. Today's `extract` exits 0, with plant pixels off by up to 113. `verify` catches it.
5. **A scan that changes while it's read like a pipe is packed as a mix.** I rewrote a 210 MB scan during `pack - a.herb <> big.ppm`. It exited 0, with the old top row and the new bottom row. By name or with `<`, that's refused.
6. **`info` exits 0 on a sheet with a damaged tile,** so it's no check of a download. Flip a bit of byte 100,000 in sheet.herb. `verify` refuses that.

You've already settled these, and they behave as described:

- A hair that's 11 off the paper vanishes beyond the fringe, while `verify` passes.
- `--plant-limit 0` leaves a blue petal off by 2, and `--label-limit 0` leaves sepia off by 3.
- `verify` passes a scan that's changed behind it through a memory mapping.

### What I tried that worked

- **An independent model,** written in Python, on 2,572 generated scans. They had sizes and shapes at the tiles' edges, limits and tolerances from 0 to 255, fringes from 0 to 256, marked areas and odd PPM headers. It agreed on the paper's color, every pixel's limit at every zoom, windows, `info`'s counts of tiles and `verify`'s report. A pipe always gave the same sheet and report as a name.
- **Large input.** 4.4 GB of piped noise with limits of 0 gave the same 5.7 GB sheet as by name, and came back exactly. I also tried 131,072 by 2,100, 3 by 5,000,000, and 512 marked areas. At the widest, `verify` with a fringe took 252 MB, a little over README.md's 240.
- **Pipes:** pauses of over five minutes in the input and the output, non-blocking pipes, a socket, closed streams, a deleted file on standard input, and the program piped into itself. A pipe given by name, as in `pack <(cat scan.ppm) a.herb`, is refused with exit 1.
- **Damage:** `extract` refused all of 1,900 sheets with flipped, zeroed, lost or added bytes.
- **Files and signals:** a scan that's rewritten, cut or replaced during `pack`, a full output, a limit on file size, dangling and looping links, long and non-UTF-8 names, SIGINT, SIGTERM and SIGHUP at random moments, `nohup`, and a long suspension.

I had no real scan and no tifftopnm, and didn't try a height near 2^30.

## 2027-01-08, at e71d02b

I looked where the review above didn't. Its bug and gaps are still open, as the code hasn't changed. I found three minor bugs and one more gap. None of the bugs loses a scan or breaks a pixel's limit, but the gap can cost a leaf its veins.

Below, mid.ppm is from `python3 test/specimen.py 7000 10000`, and big.ppm from `28000 40000`.

### Bug 1: `pack`'s memory grows with the number of cores

    printf 'P6\n131072 32768\n255\n' > wide.ppm
    truncate -s +12884901888 wide.ppm
    STET_CORES=64 herbarium pack wide.ppm /dev/null --paper-color 0,0,0

**The right answer** is about 200 MB. NOTES.md gives 1.5 KB for each pixel of the width, with no word of cores, and the width was capped to keep memory down. README.md's figures are for four cores, but it doesn't say that they depend on that.

**The program** takes ten times as much. These are the peaks:

| Scan | 4 cores | 16 cores | 64 cores |
|-|-|-|-|
| wide.ppm | 148 MB | 510 MB | 2,031 MB |
| big.ppm | 48 MB | 128 MB | 508 MB |

I had four cores, and set the others by `STET_CORES`. By `stet doc cores.count`, a larger machine uses all of its own by default, given 1 GB for each.

### Bug 2: the fringe loses hairs that README.md's list leaves out

Take 512 by 512 of paper 228,218,192, with a stem of 104,76,44 at 240,32,16,448. Beside it, in the area 256,128,80,256, every even row is a hair of 222,212,186, which is 6 off the paper. Pack it with `--fringe 100`.

**The right answer** is that the hairs show, or that README.md lists them among those that can be lost, as the fringe's ticket asked. In the fringe, it lists only hairs within 3 of the paper.

**The program** gives a flat patch of 225,215,189, in which 9,072 of the 10,240 hair pixels equal the paper above and below them. `verify` passes, as every pixel is within its limit. So close-set hairs can vanish at up to twice the plant's limit. Those that were 4 or 5 off vanished too, and so did a third of those 6 off in every third row. At 7 off, or four rows apart, they all showed. `--plant-limit 0` keeps them.

### Bug 3: on a slow disk, Ctrl-C can leave the temporary file

    herbarium pack mid.ppm mid.herb
    strace -f -o /dev/null -e inject=pwrite64:delay_enter=1000000 herbarium extract mid.herb a

That makes each write take a second. After 3.2 s, send herbarium SIGINT, and again 0.3 s later.

**The right answer** is no file. NOTES.md says that Ctrl-C leaves none behind, and that only a kill or a power cut may.

**The program** leaves the hidden `.a.af63dc4c8601ec8c.saving~`, with all that was written so far. `pack` leaves it too. One Ctrl-C is enough if a write stalls for 7 s. The next save under the same name removes the file. I saw this only with the writes delayed.

### For the owner to decide

**A black backdrop along two edges can make the leaf's own color the paper's.** Take 512 by 512 of paper 228,218,192, with 18,18,20 showing 15 pixels deep at the top and the left, as when a sheet lies in a corner of the scanner. Its middle 256 by 256 is a leaf of 120,110,60, with a vein of 131,121,71 wherever x divides by 16. A stalk of the leaf's color, at 224,384,64,128, runs off the bottom.

The margins are then 49% paper, 48% backdrop and 3% stalk, and `pack` learns 120,110,60 without a warning. The leaf's 16 tiles are blank, the vein at 240,200 comes back as 123,113,63, and `verify` passes. With 14 pixels of backdrop the paper is learned, and with 16 the scan is refused. The more plant there is in the margins, the wider that range is. README.md does say to pass `--paper-color` whenever the margins aren't mostly paper, and that keeps the veins. Should `pack` refuse a color that so little of the margins has?

### What I tried that worked

- **About 100 odd command lines.** They had outputs such as `scan.ppm/`, `missing/../scan.ppm`, `..` after a linked folder and `/dev/fd/N`, as well as numbers at their limits and odd values of `$TMPDIR`. No file was wrongly replaced.
- **783 runs with a system call made to fail,** in reading, writing, syncing, renaming, locking and starting threads. The output was always the old file or the whole new one, and exit 0 always meant the new one. In 34 runs a temporary file was left. If the folder's last sync fails, the exit code is 1 though the new file is in place.
- **Several runs at once.** Four packs shared one output, and one of them was killed each time. The sheet was always whole. A sheet that's renamed over during `extract` is read as it was, and one that's overwritten is refused.
- **Ctrl-C** in each stage of big.ppm, in long blank scans and during a slow sync left nothing.
- **The same content twice, and one file in another.** A doubled sheet is refused, and a sheet stored as a scan's pixels comes back exactly.
- **The build before the last ticket,** at c367daa, gives big.ppm a sheet with the same checksum, and is no faster.
- **Extremes.** 1 by 2^30 packs in 147 s, and its last pixel can be extracted. That takes 1.2 GB, where NOTES.md's 3 bytes a tile come to 0.1 GB. With 512 marked areas as tall as mid.ppm, `verify` takes 3.9 s in place of 0.2 s. I count neither as a bug, since no real sheet is like that.

I had no real scan, tifftopnm or network mount, and ran only as root, so files that a user may not write are untried.
