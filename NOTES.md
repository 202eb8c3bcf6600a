# Notes

## Open questions
- **Should anything be ready if the image's largest group is larger than `--cache`?** The ticket
  says that ready groups must leave room for that group, and no cache that small can. So nothing is
  got ready, though smaller groups would fit.
- **Should `--ready` be refused a file that another `serve` is recording to?** The ticket refuses a
  `serve` that "names that file", which we take to mean by `--record`. Reading it as a trace does
  the record no harm, so that's still allowed.

## Rules that must always hold
1. Every page reads back exactly as it was, whether or not a trace touched it.
2. Each page is stored once, in one group.
3. Reading a page unpacks only one group.
4. An image is never larger than its budget.
5. A damaged image is refused, whatever its pages hold. It never crashes the reader, and only gives
   wrong bytes if it's forged or a checksum matches by chance. The exception is an image of
   version 1, whose checksums can't tell apart pages that each end with their own CRC-32C.
6. Packing never harms its inputs, and never leaves half an image.
7. An image is of the program as `pack` first saw it, and never of a later write to that file,
   unless that write keeps the file's size and time.
8. Without `--always-group`, an image's mean simulated start, on the traces given, is never slower
   than that of the other order within the same budget.
9. The report's `image` line and its "(written)" row describe the file that was written.
10. Every `ok` reply of `serve` holds exactly the page that was asked for, whatever came before it.
11. A request unpacks at most one group, and none if its group is kept.
12. The kept groups, ready ones included, never exceed the cache's limit.
13. A ready group is never dropped, and a request for one of its pages reads and unpacks nothing.
14. Apart from `stats`, the replies and the record for an unchanging image are the same with
    `--ready` as without it.
15. Every command accepts a sound image of version 1, and it reads back exactly.
16. A record lists only the pages that its own `serve` was asked for.
17. Any group that the cache could keep without `--ready` can still be kept with it.

## Other rules
- A trace is a text file for one run, with a page number on each line, in the order of use. Pages
  count from 0, in decimal or after `0x` in hexadecimal. Repeats, blank lines and anything after `#`
  are ignored. Any other line, or a page past the program's end, is refused.
- `pack` needs no traces. With none, it keeps the original order and reports only sizes.
- A group's "first use" is the earliest in any run, counted in pages used before it. So in a grouped
  image, a group that one run needs early goes between groups that every run needs.
- "Stored once" means that no page is copied into a second group. Two pages with the same contents
  are still two pages.
- Small groups whose runs are similar are merged, if the seeks that this saves outweigh the pages
  that it wastes. So the simulated machine's options affect the image, and not just the report.
- In a grouped image, pages that no run used go last, in their original order, in groups of their
  own, and never get the quick coder.
- The "busy" and "urgent" groups are those that the most runs use, and among equals, those that are
  needed first.
- A busy group stays tight if it doesn't fit, and less busy ones are still tried. It also stays
  tight if its extra bytes would take longer to read than the quick coder saves.
- A group that its coder can't shrink is stored as it is.
- The budget covers the whole file, with its index. `MB` is a power of 1,000 and `MiB` of 1,024.
- The original order fits the budget if its "in budget" row does, even if that takes quick groups.
  The grouped pages have to fit with none.
- If neither order fits the budget, `pack` refuses, names the smaller of their sizes with no quick
  groups, and writes nothing. With `--always-group`, only the grouped size counts.
- `pack` writes version 2 of the format. Its images have the same size as version 1's would.
- Making the command itself faster mustn't change the packed bytes of a group of up to 2 MiB. A
  larger group gets a shorter search for matches, which may cost up to 3% on weights or machine
  code.
- The original order is compared with the same group size, coders and budget in bytes. Mean starts
  are compared exactly, so it can win though the report's figure rounds to 100%.
- The report counts a run as faster or slower by its exact times too. A tie is neither.
- If the grouped pages don't fit, both their rows in the report show them with no quick groups.
- Damage to one group leaves the other groups' pages readable. `unpack` then writes nothing, and
  names the first damaged group in the image.
- `pack` refuses a program that's being written, and doesn't wait for it. A half-written file that
  stays still while it's read looks whole, and is packed.
- If a program or a trace changes while `pack` reads it, `pack` says so, exits with 2 and keeps the
  old image. If the program only changes once its image is saved, that image stays, and just the
  report is lost. A change is known by the file's size and time, or by the check of each page.
- If an image is overwritten while `unpack` reads it, that gives the program it began with, or says
  that the file changed.
- `read`, `serve` and `simulate` need the image in a file, not a pipe. `pack` refuses to write it to
  a pipe, or to standard output, where the report goes. `-o /dev/null` is a dry run.
- `simulate` reads only an image's index, so it doesn't notice a damaged group.
- No command writes to one of its input files, whether by `-o`, `--record` or standard output. The
  file behind `serve`'s standard input is one of them, and so is its `--ready` trace, so
  `--ready FILE --record FILE` is refused. But /dev/null keeps nothing, so `--record /dev/null` is
  always allowed.
- `serve` reads lines as a trace has them, answers repeats too, and sends each reply before it waits
  for more. An error reply leaves the cache, the counts and the record as they were, and makes the
  exit code 1.
- `serve` keeps to the image that it opened. If that's overwritten or cut short, each reply is the
  first program's page or an error. An overwrite is known by the groups' checksums alone. If the
  disk fails to read the image, even for a ready group that nobody has asked for, `serve` stops
  with 2.
- `serve --ready` unpacks its trace's groups in order of first need, before it reads any request.
  Each counts once in `stats`, but its pages aren't served or recorded until they're asked for. A
  damaged group is passed over silently, and takes no room. So is one that would take the ready
  groups past their share of the cache. The largest group that they leave room for may be one that's
  ready or damaged.
- A `--ready` trace is refused as `simulate` would refuse it, once the image is accepted. One that's
  the pipe behind standard input is refused with 1, since reading it would use up the requests.
- To make room, the cache first drops groups whose pages have all been served, and then the others,
  but never a ready one. Of each kind, the one that least recently served a page goes first. A group
  that's larger than the cache is unpacked for each request, and drops nothing.
- `simulate --cache` charges for a group each time that `serve` would unpack it, with an empty cache
  for each trace. The cache has no say in what `pack` writes or reports.
- The record has each page served, once, in order of first use. A page's line is written before its
  reply, so the last line may be of a page whose reply was lost. It survives a kill, but isn't
  synced against a power cut.
- An old record is emptied in place, as by a shell's `>`, once the image is accepted and any
  `--ready` groups are ready. A record that's an input, or the file behind standard output, is
  refused with 1. If the record or a reply can't be written, `serve` stops with 2.
- `serve` holds an `flock` on its record from just before it empties it. So a record that's in use
  is only refused after a bad image or trace would be, and another program's `flock` counts as use.
  If the file can't be locked at all, `serve` stops with 2.
