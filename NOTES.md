# Notes

## Open questions about the spec
None.

## Rules that must always hold
1. At full zoom, no pixel is further from my scan than the limit for its class. Paper within the fringe's distance of solid plant also meets the plant's limit, in any direction and at any zoom, and asking for a fringe never loosens any pixel's limit.
2. A tile with even one pixel that clearly differs from the paper is never treated as blank.
3. A window that I extract alone is exactly that part of the whole sheet, at every zoom.
4. Looking at a window doesn't read the whole sheet, and no command holds a whole scan in memory.
5. A damaged sheet is refused. It's never shown as if it were the specimen.
6. My scan is never harmed by a run that fails, or by my naming it as `pack`'s output, whatever the options. No command that's understood changes its own input, wherever its output and its messages are sent.
7. A run that fails never leaves half a file under the output's name. Without `--force`, a file that has something in it when I name it as the output, or just before the finished file takes its name, is left exactly as it was.
8. No sheet is packed against dark paper unless I gave that color myself.
9. A file that's too wide, counts too many labels or plant areas, or has too wide a fringe, is refused before memory is spent on it.
10. A scan from standard input gives the same sheet, byte for byte, and the same report from `verify`, as it does from a named file.

## Other rules
These are the ones that neither SPEC.md nor README.md gives.

### Sheets
- The margins are a band along all four edges, as deep as 1/32 of the shorter side, rounded up.
- The plant's and the label's limits are separate, so `--plant-limit 0` alone leaves a blue petal off by 2, unless it's marked by `--plant`.
- A tile that has paper and comes within the fringe's distance takes the fringe's limit, even if only its label pixels are that close. So it may be finer than its classes need.
- The furthest zoom is the first at which the sheet fits in 64 by 64 pixels. A zoom beyond it is refused.
- A window, a `--label` or a `--plant` that reaches outside the picture is refused, not trimmed.
- A sheet's width, fringe and counts of marked areas are judged before its header's checksum, so those refusals say that it may be damaged instead.
- A sheet can be larger than its scan: pure noise with limits of 0 grows by about 30%.
- The command doesn't use the network. It reads only the byte ranges that a window needs, from a local or mounted file.

### Scans
- A 16-bit scan is refused, not rounded, and so is one with bytes after its last pixel. The height can be up to 2^30 pixels.
- Renaming a scan or changing its permissions while it's being packed or verified may count as changing it.
- `verify` may miss a write that changes neither a scan's size nor its times, such as one through a memory mapping. `pack` notices it, but only in the pixels.
- Nothing is written until a piped scan ends. A bad header, or a byte after the last pixel, is refused as soon as it arrives, so the converter may report a broken pipe.
- A file on standard input that's partly read already, or is open for writing too (`<>`), is read like a pipe, from where it stands.

### Outputs
- An output that's written where it is, such as `/dev/stdout` or `/dev/fd/3`, is judged for the second time before its first byte. `/dev/stdout` is a link like any other, and needs `--force` if it leads to a file with something in it.
- A save through a link exits with 1 if the link has changed by the end.
- `pack` can't tell whether an output that it may not read is a sheet, so it leaves that alone and exits with 1.
- `verify` and `info` are refused too if their standard output is one of their inputs. For any command, standard input may be the same terminal, socket or character device as the output.
- If an output is refused and standard error is that same file, the exit code is 2 but there's no message, which would break rule 6 or 7.

### Memory and cores
- Memory grows with the width, by up to about 1.7 KB for each pixel of it, or 2 KB with a fringe.
- Each core beyond four adds up to about 1 MB, so a wide scan may not use them all. The widest uses 4, one half as wide 8, and so on. `pack`'s first pass uses at most 4.
