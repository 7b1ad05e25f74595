# herbarium

`herbarium` packs a giant scan of a pressed plant into a much smaller file, called a *sheet*. Botanists can then look at any window of it, at any zoom, without reading the rest. Paper, plant and label each have their own error limit, so blank paper costs almost nothing while hairs, veins and writing stay fine.

## Packing and viewing a scan

Run these commands from the top of the project. They need Stet and Python 3. The first three build the program and draw a made-up scan of 210 MB, which is the size of a real one at 600 dpi.

    stet build -o tmp/herbarium
    cd tmp
    python3 ../test/specimen.py 7000 10000 > scan.ppm

    ./herbarium pack scan.ppm sheet.herb
    ./herbarium verify sheet.herb scan.ppm
    ./herbarium info sheet.herb
    ./herbarium extract sheet.herb overview.ppm --zoom 4
    ./herbarium extract sheet.herb hairs.ppm --window 2900,3000,800,600 --stats

- `pack` makes the sheet, which here is 13 MB.
- `verify` compares every pixel with the scan, prints the worst error in each class, and fails if that's over the limit.
- `info` prints the sheet's size, paper color, limits and zooms.
- `extract` writes a picture. Zoom 0 is full zoom, and each next one halves the sheet. A window is `X,Y,WIDTH,HEIGHT` in the pixels of its zoom, and `--stats` says how much of the sheet was read for it.

Scans and extracts are binary PPM (P6) with 8 bits a channel, so a TIFF has to be converted first. The exit code is 1 if the work fails, and 2 if the command line is wrong. To replace an earlier output, as when you run the example again, add `--force`.

## Classes and limits

Every pixel belongs to a class, which decides how far it may be from the scan. A limit is the most that red, green or blue may change, out of 255, and 0 is exact. A pixel *clearly differs* from the paper if its red, green or blue is off by more than 20, or by more than `--tolerance` if you give that.

| Class | Its pixels | Default limit |
|-|-|-|
| paper | don't clearly differ from the paper | `--paper-limit 12` |
| plant | clearly differ, and are warm or green: red or green is more than 10 above blue | `--plant-limit 3` |
| label | clearly differ, and are neutral or blue, like ink and white stock | `--label-limit 2` |
| fringe | would be paper, but are within `--fringe` pixels of solid plant | the stricter of the plant's and the paper's |

Color alone can mislead, so you can mark areas. `--label X,Y,W,H` makes every pixel in an area a label's, which sepia ink and red stamps need. `--plant X,Y,W,H` makes them a plant's, which a white or blue flower needs. Where the two overlap, the label wins.

Zoomed out, pixels are classed and limited against the halved scan. Limits there are at most 6 at zoom 1, 3 at zoom 2, 1 at zoom 3 and 0 beyond. A marked area covers each pixel that's made from any of it.

### The paper's color

`pack` takes the median of the scan's margins as the paper's color. **Pass `--paper-color R,G,B` whenever the margins aren't mostly paper.** That color may be as dark as you like.

If the median's red, green and blue are all below 100, as with a black backdrop, `pack` refuses the scan until you give the color. Other mistakes aren't noticed. A white backdrop is taken for the paper, and a black one in just under half of the margins can make a leaf's own color the median. Any part of the plant that's near the wrong color then goes coarse, so **veins can be lost while `verify` passes.** `--paper-color` avoids both.

## Pale hairs

A hair that doesn't clearly differ from the paper is classed as paper, and can break into dots or vanish. `--fringe N`, from 0 to 256, keeps the paper fine near the plant. The default is 0, which is no fringe.

    ./herbarium pack scan.ppm hairy.herb --fringe 256     # 17 MB, against 13 MB without

A pixel is *solid* if it's in a 3 by 3 square, wholly inside the scan, whose nine pixels are all a plant's. So grain and small dust get no fringe. Paper is fringe if a solid pixel is at most N columns and N rows away, whatever lies between. Zoomed out, it's fringe if it's made from any pixel that's as close as that. A tile with fringe isn't blank, and `info` counts it as a plant tile unless it has label too.

The sheet remembers its marked areas and its fringe, which `info` lists and `verify` applies.

**A pale hair can still be lost, while `verify` passes.** Its *contrast* is the most that its red, green or blue differs from the paper right beside it. The hair and that paper may each move by their limit, toward each other, so it can vanish at a contrast of up to twice the limit.

| Where the hair and that paper are | It can be lost at a contrast of up to | By default |
|-|-|-|
| in the fringe | twice the fringe's limit | 6 |
| one in the fringe, and one just outside | the fringe's limit plus the paper's | 15 |
| outside the fringe | twice the paper's limit | 24 |

A pixel that clearly differs from the paper's color, or is in a marked area, moves by its own class's limit instead. So where the paper is exactly its stated color, the defaults keep any hair with a contrast over 20.

**To be sure of a hair in the fringe, give a `--plant-limit` of less than half its contrast.** That's 3 for a contrast of 7 or 8, 2 for 5 or 6, 1 for 3 or 4, and 0 for any hair at all. If its pixels are classed as a label's, `--label-limit` has to be as low too. It then still differs from the paper beside it, though perhaps by only 1.

These are outside the fringe:

- Any part of a hair that's more than N pixels from solid plant, such as the tip of a long hair, or one that has fallen off. Without `--fringe`, that's all of them.
- Hairs on a part that isn't solid, unless a solid part is near. That's a stalk or a tendril under 3 pixels thick, anything under `--label`, and a part that's white, gray, black, blue or nearly the paper's color. Marking it with `--plant` mends all but the label.

Zooming out also averages a thin hair into the paper, whatever the limits are.

## Pipes

A scan may be `-` for standard input, and an output may be `-` for standard output, but a sheet that's read has to be a file. A file that's really named `-` is written `./-`. So if you have Netpbm and a TIFF, you can pack it straight from the converter:

    tifftopnm scan.tif | ./herbarium pack - piped.herb --fringe 100
    tifftopnm scan.tif | ./herbarium verify piped.herb -

With any options, the sheet, the report and the refusal of a bad scan are the same as for a named file. The converter may pause for as long as it likes. If it fails partway, the scan is refused as cut short.

A scan is read several times, so **a piped one is copied to `$TMPDIR`, which needs room for all of it.** If that's unset it's /tmp, so point it at a disk if your /tmp is small or kept in memory. The copy has no name, and is gone however the command ends. A file given with `<` is read where it is.

## Replacing files

`pack` and `extract` refuse an output that's a file with anything in it, or a link to one, unless you pass `--force`. An empty file, `-`, a pipe and /dev/null don't need that. An output that's the input is always refused.

**Even with `--force`, `pack` replaces only a sheet,** which is any file that begins with `HERBPYR`, however damaged the rest is. `extract --force` replaces any file but its input.

## How it works, and what it costs

A sheet is a Laplacian pyramid in tiles of 64 by 64. Each level stores only what the enlarged, already decoded level above gets wrong, and each tile takes the strictest limit of any class in it. Every command works in strips of 64 rows. `pack` also needs a third of the scan's size in `$TMPDIR` while it runs.

These figures are for made-up scans, on four cores with the files in the page cache. Real scans haven't been tried, and their sizes will differ.

| Pixels | Scan | Sheet | Pack | Extract all | Peak memory |
|-|-|-|-|-|-|
| 7,000 x 10,000 | 210 MB | 13 MB | 0.3 s | 0.1 s | 15 MB |
| 28,000 x 40,000 | 3.4 GB | 180 MB | 5.3 s | 1.2 s | 42 MB |

A 1920 by 1080 window of the larger one reads 1.3 MB, and takes 20 ms. A fringe costs `pack` and `verify` one more read of the scan. With `--fringe 256`, the smaller sheet takes about 1.6 times as long, and about the same memory. A pipe adds about 0.1 s for the smaller scan and 2.5 s for the larger, and no memory.

## What's proved

The proofs suppose that no file changes while it's read, and say nothing of running out of memory or time. They start from the options, the scan's size and the paper's color, and end at the bytes to be saved. **Reading the options and the PPM header, learning the paper's color and saving the output are only tested.**

These rules say what a sheet keeps:

- **At full zoom, every pixel is within the limit for its class,** as the sections above define the classes.
- **So is every pixel when zoomed out,** measured against the halved scan, with the tighter limits of its zoom. A marked area keeps its class. Halving each strip is proved, but putting the strips together into the halved scan is only tested.
- **Paper within the fringe's distance of solid plant meets the plant's limit,** in any direction and at any zoom.
- **A fringe never loosens a limit.** Every pixel also meets the limit that it would have without one.
- **A tile with any fringe, or any pixel that clearly differs from the paper, is never stored as blank.**
- **Any window at any zoom is exactly that part of the whole sheet.** So `extract` gives you the pixels that the rules above are about. src/proofs/whole.stet defines them.
- **A piped scan's pixels are all written to its temporary copy, each in its right place,** and too few or too many are refused. The rules above are then about that copy. That it reads back as it was written is only tested.

These are about reading a sheet:

- **A sheet that's still as `pack` wrote it is never refused as damaged** when it's opened or extracted. It gives back its size, paper, marked areas, fringe and limits.
- **No part of a sheet is used unless its checksum is right,** and a malformed tile is refused. That's checked on every run, but only on the parts that are read: `info` reads no tiles, and a window only those that it needs. That the checksums catch flipped, lost and added bytes, and parts of another sheet, is only tested. They can miss a mix of two version 1 sheets, and they don't catch a careful forgery.
- **No sheet can crash `extract`, `verify` or `info`,** whatever its bytes are.

These say what's refused:

- **Without `--force`, a named output is saved only if it was found to be no file with anything in it. With `--force`, `pack` also accepts one that was found to begin with `HERBPYR`, and no other.** A file that's saved by a rename takes its name only if that was found after it was synced. That there's also a look before the scan is read, and that the last look goes by the options that were given, are only tested. An output of `-` goes wherever the shell sends it.
- **No sheet is packed against paper whose red, green and blue are all below 100,** unless `--paper-color` gave that color.
- **No scan or sheet is accepted if it's too wide, or has too many marked areas or too wide a fringe.** Opening a sheet reads at most 8,235 bytes at a time, whatever its header says. That a scan is refused from its header alone, and that these refusals take little memory, are only tested.

It's only tested that these three refusals give the right message and exit code, write nothing, and stop no good run.

The tables that compress the tiles aren't proved. They're checked on every build, which stops if one is wrong, and that check is proved.

## What's only tested

- `pack` succeeds on a good scan, and each command ends. Coding a tile is proved not to panic. Elsewhere in `pack`, and in opening a scan, the indexes and sums that the compiler can't prove safe are checked at run time.
- Blank paper goes coarse, even beside a fringe, and a sheet is small. The proofs only limit the errors, so they'd hold for a lossless sheet too.
- A hair can be lost only at the contrasts above, though their upper bounds follow from the proved limits.
- What `verify` and `info` report is right.
- The same scan and options always give the same sheet, on any number of cores.
- A window reads a small part of the sheet, and still works if another part is damaged. Memory stays far below the scan's size, on any number of cores.
- The widest fringe takes less than three times the processor time and the memory on the smaller sheet above.
- A scan from standard input gives the same sheet, report or refusal as from a named file, wherever the pipe pauses.
- A scan that changes while it's being packed or verified is refused, if it's named or given whole with `<`. The tests change the scan before each file operation in turn. It's proved only that `pack`'s check comes after the last read of a pixel, and before the index is written.
- Ctrl-C, SIGTERM and SIGHUP leave the whole output or no file, except on a slow disk, as the next section says. A pack that fails or loses power leaves the old sheet or the new one.
- No command that's understood writes to its own input, even through a link, `<`, `>>` or `2>>`, but for the cases in the next section. It's proved only that each input is compared with another file before it's opened, with the output before `pack` or `extract` saves it, and with standard error before the command prints a message, unless it's a socket or a character device, such as a terminal, on standard input.

## Rare limits

**Size.** To cap the memory, a scan or a sheet is at most 131,072 pixels wide, and a sheet has at most 256 marked labels, 256 marked plant areas and a fringe of 256 pixels. At the widest, pure noise takes about 200 MB on any number of cores, and up to about 270 MB with a fringe and limits of 0. `pack`'s memory also grows with the height, so that a scan of 1 by 67,108,864 takes about 75 MB.

**Downloads.** `info` reads no tiles, so it's no check of a download. Extracting the whole sheet is one, and so is `verify`. A file with parts of two sheets, as from a download that's resumed after a repack, counts as damaged. But a mix of two sheets in the old version 1 format may be extracted without a warning.

**Old sheets and old builds.** Version 1 sheets are still read, though any sheet that's past the caps above is refused. A sheet that has plant areas or a fringe can't be opened by builds from before those options.

**A scan that changes.** A scan that's given with `<>` can change unnoticed, and be packed as a mix of old and new. So can the file that feeds a pipe.

**A file that appears as the output.** The output is judged before the input is read, and again once the finished file is on the disk, just before it takes its name. A file that appears in the last instant, between that look and the rename, can still be lost. If the output is a link, that instant includes one more sync, with nothing left to write. The look goes by name, so it also misses a file in a folder that's been moved during the save.

**Devices.** /dev/null may be an output, but not every device may. /dev/zero and a link to /dev/null exit with 1.

**A run that's stopped.** Ctrl-C normally leaves no file. On a slow disk, a second Ctrl-C or a long stall can leave a hidden temporary file beside the output, and so can a kill or a power cut. Output to `-` or a pipe may stop partway, with a nonzero exit code.

**Redirections.** A command whose standard error is one of its input files exits with 2, and prints and saves nothing. A terminal, a socket or a character device may still be both standard input and standard error. Some slips can't be caught:

- A command line that can't be understood has no known inputs, so it's reported on standard error even if that's your scan.
- An input that can't be looked up, such as a link that leads out of /tmp, is reported wherever standard error goes.
- A shell's `>` empties a file before the command can refuse.
- A pipe doesn't show which file feeds it. `pack` won't replace the converter's input, since that isn't a sheet, but it can't stop a shell's `>>` or `2>>` from adding to it.

## Changing the program

NOTES.md has the rules that must always hold, and the smaller ones that this page leaves out. src/commands.stet is the place to start reading, and the format is described at the top of src/sheet.stet. The tests in src/commands/ run whole commands on a simulated machine, and the scripts in test/ run the built program. `stet prove --thorough` and `stet test --thorough --scripts` check it all.
