# Reviews

## 2027-01-08, at 9c0eda3

One minor bug. Nothing that I tried broke SPEC.md's three rules or the ticket's must-hold.

Below, scan.ppm is from `python3 test/specimen.py 700 1000`, and sheet.herb is that scan packed with no options.

### Bug: a refusal is written into the input that it protects

    herbarium pack scan.ppm - >> scan.ppm 2>&1

**The right answer** is exit 2, with scan.ppm unchanged. NOTES.md's rule 6 says that a run that fails never harms the scan, and README.md that no command writes to its own input, even through `>>`.

**The program** exits 2, but adds the line `herbarium: the output would overwrite the input` to the scan, which grows from 2,100,016 bytes to 2,100,064. From then on, `pack` and `verify` refuse it as having too many bytes. It takes a slip in the shell, and cutting off those 48 bytes mends it.

These also spoil their input:

- `verify sheet.herb scan.ppm >> scan.ppm 2>&1` and `pack - - < scan.ppm >> scan.ppm 2>&1`.
- `info sheet.herb &>> sheet.herb`. The sheet is then refused as damaged.
- `extract sheet.herb out.ppm --stats 2>> sheet.herb`, which does the same and exits 0.
- `pack scan.ppm - 1<> scan.ppm 2>&1`, which overwrites the header and the first pixels.

### For the owner to decide

README.md or NOTES.md names each of these gaps. I saw each one happen, and each could hurt a user.

1. **`--force` can destroy the scan that feeds a pipe.** `cat scan.ppm | herbarium pack - scan.ppm --force` exits 0, and the master is now a lossy sheet. By name or with `<`, that's refused.
2. **A sheet that's saved while `pack` waits for a converter is replaced without `--force`.** I started `(sleep 1; cat scan.ppm) | herbarium pack - a.herb`, and meanwhile packed and verified another scan as a.herb. All three exited 0, and the verified sheet was lost. You accepted looking just once, but that was before a run could wait on a pipe.
3. **A white backdrop is taken for the paper.** I used 512 by 512 of paper 228,218,192, with 250,250,250 showing 16 pixels deep. Its middle 256 by 256 was a petal of 247,247,243, with veins of 238,238,238. The petal's 16 tiles are blank, its veins are gone, and `verify` passes. `--paper-color` keeps them.
4. **A mix of two version 1 sheets can be shown as the specimen.** With the build at c1e0beb, I packed scan.ppm with no options and with `--plant-limit 1`, and put the first's 31-byte header on the rest of the second. Today's `extract` exits 0, with plant pixels off by up to 113. `verify` catches it.
5. **A scan that changes while it's read like a pipe is packed as a mix.** I rewrote a 210 MB scan during `pack - a.herb <> big.ppm`. It exited 0, with the old top row and the new bottom row. By name or with `<`, that's refused.
6. **`info` exits 0 on a sheet with a damaged tile,** so it's no check of a download. Flip a bit of byte 100,000 in sheet.herb. `verify` refuses that.

You've already settled these, and they behave as described:

- A hair that's 11 off the paper vanishes beyond the fringe, while `verify` passes.
- `--plant-limit 0` leaves a blue petal off by 2, and `--label-limit 0` leaves sepia off by 3.
- `verify` passes a scan that's changed behind it through a memory mapping.

### What I tried that worked

- **An independent model,** written in Python, on 2,572 generated scans. They had sizes and shapes at the tiles' edges, limits and tolerances from 0 to 255, fringes from 0 to 256, marked areas and odd PPM headers. It agreed on the paper's color, every pixel's limit at every zoom, windows, `info`'s counts of tiles and `verify`'s report. A pipe always gave the same sheet and report as a name.
- **Large input.** 4.4 GB of piped noise with limits of 0 gave the same 5.7 GB sheet as by name, and came back exactly. I also tried 131,072 by 2,100, 3 by 5,000,000, and 512 marked areas. At the widest, `verify` with a fringe took 252 MB, a little over README.md's 240.
- **Pipes:** pauses of over five minutes in the input and the output, non-blocking pipes, a socket, closed streams, a deleted file on standard input, and the program piped into itself. A pipe given by name, as in `pack <(cat scan.ppm) a.herb`, is refused with exit 1.
- **Damage:** `extract` refused all of 1,900 sheets with flipped, zeroed, lost or added bytes.
- **Files and signals:** a scan that's rewritten, cut or replaced during `pack`, a full output, a limit on file size, dangling and looping links, long and non-UTF-8 names, SIGINT, SIGTERM and SIGHUP at random moments, `nohup`, and a long suspension.

I had no real scan and no tifftopnm, and didn't try a height near 2^30.
