# Notes

## Open questions
SPEC.md is a brief, so these are our readings of it.

- **What does a trace look like?** It's a text file for one run, with a page number on each line, in
  the order of use.
- **What if the budget is too small even with no group on the quick coder?** The command refuses,
  says how many bytes it needs, and writes nothing.
- **Which groups are "busy" and "urgent"?** Those that the most runs use, and among equals, those
  that are needed first.
- **Does "stored once" ask for equal pages to share their bytes?** We take it to mean that no page
  is copied into a second group. Two pages with the same contents are still two pages.

## Rules that must always hold
1. Every page reads back exactly as it was, whether or not a trace touched it.
2. Each page is stored once, in one group.
3. Reading a page unpacks only one group.
4. An image is never larger than its budget.
5. A damaged image is refused. It never gives wrong bytes or crashes the reader.
6. Packing never harms its inputs, and never leaves half an image.
