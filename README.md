# herbarium

Stores a giant scan of a pressed plant so that any window can be read at any zoom, without reading the rest. Paper, plant and label each have their own error limit, so blank paper costs almost nothing while hairs, veins and writing stay fine.

    stet build -o tmp/herbarium
    cd tmp
    python3 ../test/specimen.py 7000 10000 > scan.ppm     # a made-up sheet at 600 dpi

    ./herbarium pack scan.ppm sheet.herb
    ./herbarium info sheet.herb                           # its paper color, limits and zooms
    ./herbarium extract sheet.herb overview.ppm --zoom 4
    ./herbarium extract sheet.herb hairs.ppm --window 2900,3000,800,600 --stats
    ./herbarium verify sheet.herb scan.ppm                # the worst error in each class

Scans and extracts are binary PPM (P6) with 8 bits a channel. An output may be `-`, but an input has to be a file. Zoom 0 is full zoom, and each next one halves the sheet. A window is `X,Y,WIDTH,HEIGHT` in the pixels of its zoom. The exit code is 1 if the work fails, and 2 if the command line is wrong.

## Classes and limits

The paper's color is the median of the scan's margins. If those are mostly something else, such as a black backdrop, pass `--paper-color R,G,B`. A pixel *clearly differs* from the paper if its red, green or blue is off by more than 20, or `--tolerance`. A limit is the most that red, green or blue may change, out of 255, and 0 is exact.

| Class | Its pixels | Default limit |
|-|-|-|
| paper | don't clearly differ from the paper | `--paper-limit 12` |
| plant | clearly differ, and are warm or green: red or green is more than 10 above blue | `--plant-limit 3` |
| label | clearly differ, and are neutral or blue, like ink and white stock | `--label-limit 2` |

`--label X,Y,W,H` makes every pixel in an area a label's, which sepia ink and red stamps need.

## How it works

A sheet is a Laplacian pyramid in tiles of 64 by 64. Each level stores only what the enlarged, already decoded level above gets wrong, and each tile takes the strictest limit of any class in it. Every command works in strips of 64 rows. `pack` also needs a third of the scan's size in `$TMPDIR` while it runs. The format is described at the top of src/sheet.stet.

These are made-up sheets, on four cores with the files in the page cache. Real scans haven't been tried, and their sizes will differ.

| Pixels | Scan | Sheet | Pack | Extract all | Peak memory |
|-|-|-|-|-|-|
| 7,000 x 10,000 | 210 MB | 13 MB | 0.3 s | 0.1 s | 15 MB |
| 28,000 x 40,000 | 3.4 GB | 180 MB | 5.3 s | 1.2 s | 42 MB |

A 1920 by 1080 window of the larger one reads 1.3 MB, and takes 20 ms.

## What's proved

- Packing a tile leaves each of its pixels within the limit for its class, whatever the limits and the prediction are. That's the packer's own copy of the tile. That `extract` gets the same pixels back from the file is only tested.
- A tile with any pixel that clearly differs from the paper is never classed as blank. Learning the paper's color, cutting the scan into tiles and telling plant from label are only tested.
- The area that a window asks of the level above includes each pixel's parent and that parent's neighbors.

## What's only tested

- Through the file and back, every pixel meets the limit for its class, at every zoom. `verify` checks that at full zoom for any sheet of yours.
- A window decoded alone exactly matches the same part of the whole sheet, and a plain model that works on whole pictures.
- A window reads a small part of the sheet, and memory stays far below the scan's size.
- Damage is refused. Checksums are checked at run time on every part that's read, so windows that don't depend on a damaged part still work.
- A pack that fails or loses power leaves the old sheet or the new one.

Indexes and sums that the compiler can't prove safe are checked at run time.
