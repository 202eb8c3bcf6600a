# Notes

## Open questions
- **Should `pack` keep the original order when that would start faster?** It always regroups, as
  SPEC.md says, and the report says when that's worse. It's worse for runs that mostly go straight
  through the program: with 200 runs over the same 4,000 pages in a row, starts take 114% of the
  original time if each run skips 1% of them at random, and 253% if each skips 30%.

## Rules that must always hold
1. Every page reads back exactly as it was, whether or not a trace touched it.
2. Each page is stored once, in one group.
3. Reading a page unpacks only one group.
4. An image is never larger than its budget.
5. A damaged image is refused. It never gives wrong bytes or crashes the reader.
6. Packing never harms its inputs, and never leaves half an image.
7. An image is of the program as `pack` first saw it, and never of a later write to that file.

## Other rules
- A trace is a text file for one run, with a page number on each line, in the order of use. Pages
  count from 0, in decimal or after `0x` in hexadecimal. Repeats, blank lines and anything after `#`
  are ignored. Any other line, or a page past the program's end, is refused.
- `pack` needs no traces. With none, it keeps the original order and reports only sizes.
- A group's "first use" is the earliest in any run, counted in pages used before it. So a group that
  one run needs early goes between groups that every run needs.
- "Stored once" means that no page is copied into a second group. Two pages with the same contents
  are still two pages.
- Small groups whose runs are similar are merged, if the seeks that this saves outweigh the pages
  that it wastes. So the simulated machine's options affect the image, and not just the report.
- Pages that no run used go last, in their original order, in groups of their own, and never get the
  quick coder.
- The "busy" and "urgent" groups are those that the most runs use, and among equals, those that are
  needed first.
- A busy group stays tight if it doesn't fit, and less busy ones are still tried. It also stays tight
  if its extra bytes would take longer to read than the quick coder saves.
- A group that its coder can't shrink is stored as it is.
- The budget covers the whole file, with its index. `MB` is a power of 1,000 and `MiB` of 1,024.
- If the budget is too small even with no group on the quick coder, `pack` refuses, says how many
  bytes it needs, and writes nothing.
- Making the command itself faster mustn't change an image's bytes.
- The original order is compared with the same group size, coders and budget in bytes.
- Damage to one group leaves the other groups' pages readable. `unpack` then writes nothing, and
  names the first damaged group in the image.
- `pack` refuses a program that's being written, and doesn't wait for it. A half-written file that
  stays still while it's read looks whole, and is packed.
- If a program or a trace changes while `pack` reads it, `pack` says so, exits with 2 and keeps the
  old image. If the program only changes once its image is saved, that image stays, and just the
  report is lost. A change is known by the file's size and time, or by the check of each page.
- If an image is overwritten while `unpack` reads it, that gives the program it began with, or says
  that the file changed.
- `read` and `simulate` need the image in a file, not a pipe. `pack` refuses to write it to a pipe,
  or to standard output, where the report goes. `-o /dev/null` is a dry run.
- `simulate` reads only an image's index, so it doesn't notice a damaged group.
- No command writes to one of its input files, whether by `-o` or by standard output.
