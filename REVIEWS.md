# Reviews

## 2027-01-09, at 770a9f2

**No bug found.**

### What I tried
- About 6,500 random programs, with pages of 1 byte to 2 MiB, up to 70 traces, and varied budgets
  and machines. I compared `read`, `unpack`, the image's size and the "(written)" time with a model
  of my own. I did the same for `serve`'s replies, `stats`, record and exit code, with `--cache`,
  `--ready` and damaged groups together.
- 4,000 images with changed bytes and a mended index checksum, through all four readers. None
  panicked.
- The limits: an empty program, one of 5 GiB, a group of 1 GiB, 4 million pages, 20,000 traces and
  a request line of 1 GiB. Also odd numbers, line endings, sizes and file names.
- Links, pipes, sockets, nonblocking and closed streams, a full disk, an image of an image, and
  `serve` piped into itself. An image cut short and put back during `serve`, and a program replaced
  or written to during `pack`.

### For the owner to decide
README.md or NOTES.md names or allows each of these, but each could hurt a user.

1. **Should `pack` catch a write that keeps the file's size and time?** I changed a program's first
   byte and then its last through a memory mapping that was already in use, just after `pack` began
   to read. With `--page-size 512` it exited with 0, and the image had the old first byte and the
   new last one, which the file never had. With the default pages that was caught, but a change to
   the last byte alone got into the image. Rule 7 has no such exception.
2. **Should a second `serve` be refused a record that's in use?** Start two with `--record rec`, and
   ask one for page 123 and then the other for 7. Both exit with 0, and `rec` holds 7 and 3. That's
   a valid trace, with a page that nobody asked for.
3. **Should `serve` warn when ready groups fill the cache?** With `--cache 4MiB`, 8,192 requests
   unpacked 1,024 groups. With another run's trace ready as well, they unpacked 8,128, and only
   `stats` shows it. `simulate` can't warn of this, since it has no `--ready`. It also ignores
   repeats: for a trace written out three times, it charged for 3 groups where `serve` unpacked 9.
4. **Should very large groups be allowed?** Packing time grows faster than a group's size. With
   `--page-size 2097152 --group-pages 512`, 64 MiB of random bytes took 17 s, and 256 MiB took 268 s,
   against 2.5 s with the defaults. Packing 5 GiB of mostly zeros that way took 20 GB of memory. I
   don't count it as a bug, since no cold start would want such groups. With 2 MiB pages and the
   default 16 to a group, the 256 MiB took 14 s.
5. **Should standard error be checked against the inputs too?** `read image 0 >> image 2>&1` is
   refused, but the refusal is added to the image, which every command then refuses.
