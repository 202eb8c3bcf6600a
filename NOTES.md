# Notes

## Open questions
- **Does an order fit if only its quick groups bring it within the budget?** On tiny groups the quick
  coder can be the smaller one. We go by the report's "in budget" rows. So the original order fits
  if its row does, while the grouped pages have to fit with no quick groups, as `--always-group`
  requires.

## Rules that must always hold
1. Every page reads back exactly as it was, whether or not a trace touched it.
2. Each page is stored once, in one group.
3. Reading a page unpacks only one group.
4. An image is never larger than its budget.
5. A damaged image is refused. It never gives wrong bytes or crashes the reader.
6. Packing never harms its inputs, and never leaves half an image.
7. An image is of the program as `pack` first saw it, and never of a later write to that file.
8. Without `--always-group`, an image's mean simulated start, on the traces given, is never slower
   than that of the other order within the same budget.
9. The report's `image` line and its "(written)" row describe the file that was written.

## Other rules
- A trace is a text file for one run, with a page number on each line, in the order of use. Pages
  count from 0, in decimal or after `0x` in hexadecimal. Repeats, blank lines and anything after `#`
  are ignored. Any other line, or a page past the program's end, is refused.
- `pack` needs no traces. With none, it keeps the original order and reports only sizes.
- A group's "first use" is the earliest in any run, counted in pages used before it. So in a grouped
  image, a group that one run needs early goes between groups that every run needs.
- "Stored once" means that no page is copied into a second group. Two pages with the same contents
  are still two pages.
- Small groups whose runs are similar are merged, if the seeks that this saves outweigh the pages
  that it wastes. So the simulated machine's options affect the image, and not just the report.
- In a grouped image, pages that no run used go last, in their original order, in groups of their
  own, and never get the quick coder.
- The "busy" and "urgent" groups are those that the most runs use, and among equals, those that are
  needed first.
- A busy group stays tight if it doesn't fit, and less busy ones are still tried. It also stays tight
  if its extra bytes would take longer to read than the quick coder saves.
- A group that its coder can't shrink is stored as it is.
- The budget covers the whole file, with its index. `MB` is a power of 1,000 and `MiB` of 1,024.
- If neither order fits the budget, `pack` refuses, names the smaller of their sizes with no quick
  groups, and writes nothing. With `--always-group`, only the grouped size counts.
- Making the command itself faster mustn't change an image's bytes.
- The original order is compared with the same group size, coders and budget in bytes. Mean starts
  are compared exactly, so it can win though the report's figure rounds to 100%.
- If the grouped pages don't fit, both their rows in the report show them with no quick groups.
- Damage to one group leaves the other groups' pages readable. `unpack` then writes nothing, and
  names the first damaged group in the image.
- `pack` refuses a program that's being written, and doesn't wait for it. A half-written file that
  stays still while it's read looks whole, and is packed.
- If a program or a trace changes while `pack` reads it, `pack` says so, exits with 2 and keeps the
  old image. If the program only changes once its image is saved, that image stays, and just the
  report is lost. A change is known by the file's size and time, or by the check of each page.
- If an image is overwritten while `unpack` reads it, that gives the program it began with, or says
  that the file changed.
- `read` and `simulate` need the image in a file, not a pipe. `pack` refuses to write it to a pipe,
  or to standard output, where the report goes. `-o /dev/null` is a dry run.
- `simulate` reads only an image's index, so it doesn't notice a damaged group.
- No command writes to one of its input files, whether by `-o` or by standard output.
