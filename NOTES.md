# Notes

## Open questions about the spec
None.

## Rules that must always hold
1. At full zoom, no pixel is further from my scan than the limit for its class.
2. A tile with even one pixel that clearly differs from the paper is never treated as blank.
3. A window that I extract alone is exactly that part of the whole sheet, at every zoom.
4. Looking at a window doesn't read the whole sheet, and no command holds a whole scan in memory.
5. A damaged sheet is refused. It's never shown as if it were the specimen.
6. A run that fails never harms my scan, and never leaves half a file under the output's name.
7. Without `--force`, a file that has something in it when I name it as the output, or just before the finished file takes its name, is left exactly as it was.
8. No sheet is packed against dark paper unless I gave that color myself.
9. A file that's too wide, counts too many labels or plant areas, or has too wide a fringe, is refused before memory is spent on it.
10. Paper within the fringe's distance of solid plant is never further from my scan than the plant's limit, in any direction and at any zoom.
11. Asking for a fringe never loosens any pixel's limit.
12. A scan from standard input gives the same sheet, byte for byte, and the same report from `verify`, as it does from a named file.
13. If I name a scan as `pack`'s output, it's left exactly as it was, whatever the options.
14. No command that's understood changes its own input, wherever its output and its messages are sent.

## Other rules
- A pixel in a `--label` area is a label's, and any other in a `--plant` area is a plant's. Elsewhere it's a label's if it clearly differs from the paper and is black, gray, white or blue. Sepia ink and red stamps look like plant, so they need `--label`. The plant's and the label's limits are separate, so `--plant-limit 0` alone leaves a blue petal off by 2, unless it's marked by `--plant`.
- The default tolerance is 20. Outside the fringe and the marked areas, a fainter hair gets the paper's limit.
- A hair can vanish if it differs from the paper beside it by no more than their two limits together. By default that's 6 in the fringe and 24 outside it, or 20 where the paper is exactly its stated color. A `--plant-limit` of less than half that contrast is sure to keep a hair in the fringe, so one of 6 needs 2.
- A pixel is solid if it's in a 3 by 3 square of plant pixels. Paper is fringe if a solid pixel is at most `--fringe` columns and rows away, and then takes the stricter of the plant's and the paper's limits. A tile with any fringe isn't blank, and `info` counts it as a plant tile unless it has label too.
- A tile that has paper and comes within the fringe's distance takes the fringe's limit, even if only its label pixels are that close. So it may be finer than its classes need.
- Scans are binary PPM with 8 bits a channel. TIFF has to be converted first, and a 16-bit scan is refused, not rounded.
- The command doesn't use the network. It reads only the byte ranges that a window needs, from a local or mounted file.
- The margins are a band along all four edges, as deep as 1/32 of the shorter side, rounded up.
- Zoomed out, pixels are classed and limited against the halved scan. Limits there are at most 6 at zoom 1, 3 at zoom 2, 1 at zoom 3, and 0 beyond. A marked area covers each pixel that's made from any of it, and paper is fringe if it's made from any pixel within the distance of a solid one.
- The furthest zoom is the first at which the sheet fits in 64 by 64 pixels. A zoom beyond it is refused.
- A window, a `--label` or a `--plant` that reaches outside the picture is refused, not trimmed.
- A sheet's width, fringe and counts of marked areas are judged before its header's checksum, so those refusals say that it may be damaged instead.
- The height can be up to 2^30 pixels. Memory grows with the width, at up to about 1.7 KB for each pixel of it, or 2 KB with a fringe. `pack`'s also grows with the height: a scan of 1 by 67,108,864 takes about 74,000 KB.
- Each core beyond four adds up to about 1 MB, so a wide scan may not use them all. The widest uses 4, one half as wide 8, and so on. `pack`'s first pass uses at most 4.
- A scan with bytes after its last pixel is refused, and so is one that changes while it's being packed or verified. Renaming it or changing its permissions meanwhile may count as a change.
- A piped scan is waited for with no time limit, and nothing is written until the pipe ends. A bad header, or a byte after the last pixel, is refused as soon as it arrives, so the converter may report a broken pipe.
- A file on standard input that's partly read already, or is open for writing too (`<>`), is read like a pipe, from where it stands. A change to it during the run isn't looked for.
- `verify` may miss a write that changes neither a scan's size nor its times, such as one through a memory mapping. `pack` notices it, but only in the pixels.
- An output that's written where it is, such as `/dev/stdout` or `/dev/fd/3`, is judged for the second time before its first byte. A save through a link exits with 1 if the link has changed by the end. `/dev/stdout` is a link like any other, and needs `--force` if it leads to a file with something in it.
- `pack` can't tell whether an output that it may not read is a sheet, so it leaves that alone and exits with 1.
- A command whose standard output is one of its inputs is refused. But standard input may be the same terminal, socket or character device as the output. Output to `-` or a pipe may stop partway, with a nonzero exit code.
- If an output is refused and standard error is that same file, the exit code is 2 but there's no message, which would break rule 7 or 13.
- Ctrl-C leaves no file behind, unless it comes so late that the whole output is saved. On a slow disk, a second Ctrl-C or a long stall can leave a hidden temporary file beside the output, and so can a kill or a power cut.
- A file with parts of two sheets, as from a download that's resumed after a repack, counts as damaged. Sheets in version 1 of the format are still read, but a mix of two of those may not be noticed.
- The same scan and options give the same sheet, on any number of cores.
- A sheet can be larger than its scan: pure noise with limits of 0 grows by about 30%.
