# Notes

There are no open questions about the spec.

## Rules that must always hold
1. Every page reads back exactly as it was, whether or not a trace touched it, from a sound image of
   either format version. In `serve`, an `ok` reply holds the page that was asked for, whatever came
   before it.
2. Each page is stored once, in one group. Two pages with the same contents are still two pages.
3. Reading a page unpacks at most one group. In `serve`, it reads and unpacks nothing if that group
   is kept.
4. An image, with its index, is never larger than its budget.
5. A damaged image is refused, whatever its pages hold. It never crashes the reader, and only gives
   wrong bytes if it's forged or a checksum matches by chance. The exception is format version 1,
   whose checksums can't tell apart pages that each end with their own CRC-32C.
6. No command writes to one of its input files, whether by `-o`, `--record` or standard output. The
   file behind `serve`'s standard input is one of them, and so is its `--ready` trace.
7. `pack` never leaves half an image. An image is of the program as `pack` first saw it, and never
   of a later write to that file, unless that write keeps the file's size and time.
8. Without `--always-group`, an image's mean simulated start, on the traces given, is never slower
   than that of the other order within the same budget.
9. The report's `image` line and its "(written)" row describe the file that was written.
10. The kept groups, ready ones included, never exceed the cache's limit. A ready group is never
    dropped, and any group that the cache could keep without `--ready` can still be kept with it.
11. Apart from `stats`, the replies and the record for an unchanging image are the same with
    `--ready` as without it.
12. A record lists only the pages that its own `serve` was asked for.

## Other rules

### Packing
- `pack` needs no traces. With none, it keeps the original order and reports only sizes.
- A group's "first use" is the earliest in any run, counted in pages used before it. So in a grouped
  image, a group that one run needs early goes between groups that every run needs.
- Small groups whose runs are similar are merged, if the seeks that this saves outweigh the pages
  that it wastes. So the simulated machine's options affect the image, and not just the report.
- The "busy" and "urgent" groups are those that the most runs use, and among equals, those that are
  needed first. A busy group stays tight if it doesn't fit, and less busy ones are still tried. It
  also stays tight if its extra bytes would take longer to read than the quick coder saves.
- A group that its coder can't shrink is stored as it is.
- A faster build of the command has to give a group of up to 2 MiB the same packed bytes. A larger
  group's shorter search for matches may cost up to 3% on weights or machine code.
- The original order is compared with the same group size, coders and budget in bytes. It fits the
  budget if its "in budget" row does, even if that takes quick groups. If the grouped pages don't
  fit, both their rows show them with no quick groups.
- If neither order fits the budget, `pack` refuses, names the smaller of their sizes with no quick
  groups, and writes nothing. With `--always-group`, only the grouped size counts.
- Mean starts and single runs are compared by their exact times. So the original order can win
  though the report's figure rounds to 100%, and a tied run is neither faster nor slower.

### Traces and files
- A trace's page may be in decimal, or after `0x` in hexadecimal. Repeats, blank lines and anything
  after `#` are ignored. Any other line, or a page past the program's end, is refused.
- In a size, `MB` is a power of 1,000 and `MiB` of 1,024.
- If a program or a trace changes while `pack` reads it, `pack` says so, exits with 2 and keeps the
  old image. It doesn't wait for the writer, and a half-written file that stays still is packed. If
  the program only changes once its image is saved, that image stays, and just the report is lost.
  A change is known by the file's size and time, or by the check of each page.
- If an image is overwritten while `unpack` reads it, that gives the program it began with, or says
  that the file changed.
- Damage to one group leaves the other groups' pages readable. `unpack` then writes nothing, and
  names the first damaged group. `simulate` reads only the index, so it doesn't notice.
- `read`, `serve` and `simulate` need the image in a file, not a pipe. `pack` refuses to write it to
  a pipe, or to standard output, where the report goes.
- /dev/null keeps nothing, so `pack -o /dev/null` is a dry run, and `--record /dev/null` is always
  allowed. But a file that `-o` names can't be an input, even if it's /dev/null.

### Serving
- `serve` answers a page's repeats too. An error reply leaves the cache, the counts and the record
  as they were.
- `serve` keeps to the image that it opened. If that's overwritten or cut short, each reply is the
  first program's page or an error. An overwrite is known by the groups' checksums alone.
- `serve` stops with 2 if the disk fails to read the image, even for a ready group that nobody has
  asked for. It does so too if a reply can't be written, or the record can't be locked or written.
- A group that's larger than the cache is unpacked for each request, and drops nothing.
- The largest group that the ready groups leave room for may be one that's ready or damaged. If it's
  larger than the cache, nothing is got ready. A damaged group takes none of their share.
- A `--ready` trace may be a file that another `serve` is recording to. One that's the pipe behind
  standard input is refused with 1, since reading it would use up the requests.
- The record has each page served, once, in order of first use. Its last line may be of a page whose
  reply was lost. It survives a kill, but isn't synced against a power cut. It can't be the file
  behind standard output, which is refused with 1.
- `serve` accepts the image, then any `--ready` trace, and gets the groups ready. Only then does it
  take an `flock` on its record and empty it in place, as a shell's `>` would. So a bad image is
  reported first and a record that's in use last. Another program's `flock` counts as use.
- `simulate --cache` starts each trace with an empty cache. The cache has no say in what `pack`
  writes or reports.
