# Reviews

## 2027-01-09, at 770a9f2

**No bug found.**

### What I tried
- About 6,500 random programs, with pages of 1 byte to 2 MiB, up to 70 traces, and varied budgets
  and machines. I compared `read`, `unpack`, the image's size and the "(written)" time with a model
  of my own. I did the same for `serve`'s replies, `stats`, record and exit code, with `--cache`,
  `--ready` and damaged groups together.
- 4,000 images with changed bytes and a mended index checksum, through all four readers. None
  panicked.
- The limits: an empty program, one of 5 GiB, a group of 1 GiB, 4 million pages, 20,000 traces and
  a request line of 1 GiB. Also odd numbers, line endings, sizes and file names.
- Links, pipes, sockets, nonblocking and closed streams, a full disk, an image of an image, and
  `serve` piped into itself. An image cut short and put back during `serve`, and a program replaced
  or written to during `pack`.

### For the owner to decide
README.md or NOTES.md names or allows each of these, but each could hurt a user.

1. **Should `pack` catch a write that keeps the file's size and time?** I changed a program's first
   byte and then its last through a memory mapping that was already in use, just after `pack` began
   to read. With `--page-size 512` it exited with 0, and the image had the old first byte and the
   new last one, which the file never had. With the default pages that was caught, but a change to
   the last byte alone got into the image. Rule 7 has no such exception.
2. **Should a second `serve` be refused a record that's in use?** Start two with `--record rec`, and
   ask one for page 123 and then the other for 7. Both exit with 0, and `rec` holds 7 and 3. That's
   a valid trace, with a page that nobody asked for.
3. **Should `serve` warn when ready groups fill the cache?** With `--cache 4MiB`, 8,192 requests
   unpacked 1,024 groups. With another run's trace ready as well, they unpacked 8,128, and only
   `stats` shows it. `simulate` can't warn of this, since it has no `--ready`. It also ignores
   repeats: for a trace written out three times, it charged for 3 groups where `serve` unpacked 9.
4. **Should very large groups be allowed?** Packing time grows faster than a group's size. With
   `--page-size 2097152 --group-pages 512`, 64 MiB of random bytes took 17 s, and 256 MiB took 268 s,
   against 2.5 s with the defaults. Packing 5 GiB of mostly zeros that way took 20 GB of memory. I
   don't count it as a bug, since no cold start would want such groups. With 2 MiB pages and the
   default 16 to a group, the 256 MiB took 14 s.
5. **Should standard error be checked against the inputs too?** `read image 0 >> image 2>&1` is
   refused, but the refusal is added to the image, which every command then refuses.

## 2027-01-09, second review, at ba9fda2

**Two bugs found.** Neither loses data or gives a wrong page.

### Bugs

**1. With huge pages, `pack` takes three minutes on 64 MiB of model weights.**

    python3 -c "import random; r = random.Random(1)
    open('weights', 'wb').write(bytes(round(r.gauss(0, 6)) & 255 for _ in range(64 << 20)))"
    seq 0 31 > trace
    coldpack pack weights trace -o image --page-size 2097152

- *Right:* seconds. These bytes are like 8-bit weights, and an earlier ticket names weights as a
  use. 2 MiB is the usual huge page, README.md allows it, and no other option is set. The same file
  takes 2 s with 4 KiB pages, for an image that's 1.7% larger, and 7 s with 2 MiB pages and
  `--group-pages 1`. README.md only says that small groups are "fastest".
- *Seen:* 169 s, and 191 s on a second run, on four idle cores. The image reads back correctly.
- With no trace, 32 MiB of such weights took 80 s, and of hexadecimal text 39 s, where each takes
  0.5 s with 4 KiB pages. A 117 MB library took 14 s, against 0.9 s. For scale, `gzip` takes 3 s on
  the file above, and `xz` 80 s.
- The first review let this pass (its question 4), since random bytes are only slow in far larger
  groups.

**2. The report can count a run as slower or faster when it's exactly tied.** This is minor.

    head -c 25576 /dev/zero > program
    printf '%s\n' 0 2 5 6 4 1 3 > trace
    coldpack pack program trace -o image --group-pages 2 --budget 100%

- *Right:* "Runs that are faster: 0. Runs that are slower: 0." In either order, the run seeks once,
  reads 105 bytes and unpacks 25,576 with the tight coder, which takes 435,949/900 µs.
- *Seen:* "Runs that are faster: 0. Runs that are slower: 1." With only one run, that says that the
  slower image was written, which rule 8 forbids. The image itself is the right one.
- Of 154 random programs that had a tied run, 2 were miscounted, one each way.

### What else I tried, and found sound
- 17 kinds of content of 32 MiB, such as sparse, periodic and few-symbol bytes, each with five
  settings of page, group and budget. All read back exactly.
- A 326 MB program with 3,000 traces, and with 100 in groups of 1 and of 512 pages.
- One to three cores, and valgrind's emulated processor, all gave the same image and report.
- Pipes that stall for 400 s, terminals, `/dev/fd` outputs, few descriptors and a small stack.
  Signals during `pack` and `unpack -o`, and four of either writing one file at once.
- 400 streams of odd requests that arrive 1 to 4 bytes at a time, and 40 starts through one `serve`.

### For the owner to decide
Each follows a rule that you set or accepted, or the library's way of saving, but could hurt a user.

1. **Is CRC-32C enough for pages that carry their own?** If each page ends with the CRC-32C of its
   other bytes, every full group has the same checksum, whatever it holds. I packed two such
   programs of 64 incompressible pages, and their indexes were identical. After `cp` put one image
   over the other, a running `serve` sent the second program's page as `ok`. An image that was half
   of each, and one with two pages swapped, unpacked to wrong bytes with exit code 0. Such programs
   are rare, but nothing was forged, and rules 5 and 10 have no such exception.
2. **Should a later worker's groups still be dropped first?** Once a group's pages have all been
   served, it's first to go for good. On an image packed with no traces, I asked for one page from
   each of 1,000 groups, and then for two arrays of 2,048 pages side by side. With `--cache 32MiB`,
   that start unpacked 1,256 groups. Each repeat of it unpacked 5,096, one for every request, since
   the two arrays' groups kept dropping each other from a cache that was full of idle ones.
3. **Should a group stay tight if the quick coder slows the whole start?** A larger group also
   lengthens the gaps that runs read through. With `--latency 30ms --read-speed 80 --budget 130%`,
   the written image was 27% larger than the "grouped, all tight" row, and started 3% more slowly.
   That happened in 4 of 500 random cases, and never with the default machine.
4. **Should `pack` accept a budget that its own image meets?** For 64 random blocks of 32 KiB, each
   written twice, and a trace of every page, it wrote 2,115,663 bytes. With `--budget 2115663` it
   refused, since the pages take 2,149,099 with no quick groups.
5. **Should Ctrl-C clean up?** An interrupted `unpack -o out` keeps the old file, but leaves what it
   had written, here 56 MB, in a hidden `.out.*.saving~` until `out` is next saved.
