# coldpack

Compresses a program image so that it starts quickly. From traces of earlier starts, it groups pages
by which runs use them, and orders the groups by first use. The busiest groups get a quick
byte-aligned coder for as long as the image fits its size budget, and the rest get a tight range
coder. It writes the image, and reports simulated startup costs against the original order.

Regrouping can slow down runs that read straight through a program. So `pack` writes the original
order if that has the lower mean simulated start, or if only that fits the budget. A tie goes to the
grouped image.

## Using it

Build it with `stet build -o coldpack`. A trace is a text file for one run, with a page number on
each line, in the order of use. This example packs the command itself, with two made-up traces:

    seq 0 3 90 > first.trace
    { seq 0 3 60; seq 100 2 120; } > second.trace
    ./coldpack pack coldpack first.trace second.trace -o image --budget 110%
    ./coldpack read image 42 -o page       # one page, which unpacks only its group
    ./coldpack serve image < first.trace > replies  # a whole start's pages
    ./coldpack unpack image | cmp - coldpack
    ./coldpack simulate image first.trace  # each run's cost, and it needn't be one that was packed for

| Option of `pack` | Default | Meaning |
|-|-|-|
| `--budget` | `105%` | The image's largest size: bytes, as in `30MiB`, or a percentage of the grouped image's size with no quick groups |
| `--page-size` | `4096` | The bytes in a page, up to 2 MiB. The last page may be short |
| `--group-pages` | `16` | The most pages in a group, up to 512 |
| `--always-group` | | Never write the original order in place of the grouped image |
| `--latency` | `200us` | The simulated wait for a read from a new place |
| `--read-speed` | `500` | How fast the image is read, in MB/s |
| `--quick-speed`, `--tight-speed` | `3000`, `90` | How fast each coder unpacks, in MB/s |

`simulate` takes the last four too, and `serve`'s `--cache`. The exit code is 1 for a bad trace, a
damaged image or another request that's refused, and 2 for a wrong option, or a file that can't be
read or written or that changes as it's read.

**Repack older images to be safe.** `pack` writes version 2 of the format, and every command still
reads version 1. But if a program's pages each end with their own CRC-32C, version 1's checksums
miss whole pages that are swapped or replaced. An image's eighth byte is its version. To repack it,
`unpack` it and `pack` that, or better, pack the original program, in case it's already damaged.

## Serving a start

`serve IMAGE` reads the index once, and then answers each line of standard input before it waits for
more. Lines are written as in a trace. Blank lines and comments get no reply.

| Line | Reply |
|-|-|
| a page number | `ok PAGE SIZE` on a line, and then the page's bytes |
| `stats` | `stats served=5 groups=3 unpacked=100 kept=100`: the `ok` replies, the times that a group was unpacked, those groups' bytes in all, and the bytes in the cache now |
| anything else, or a page that's past the end or in a damaged group | `error` and a message, on one line |

Serving goes on after an error, and the exit code is then 1.

- `--cache SIZE` limits the unpacked groups that are kept, as in `8MiB` or `0`. Without it, they all
  are. Groups whose pages have all been served are dropped first, and then the others, each kind
  starting with the one that least recently served a page. To choose a size, try it in `simulate`.
- `--record FILE` writes a trace for `pack`. A page's line is in the file before its reply is sent.
  While one `serve` records to a file, another that would record to it by any name exits with 1.
  The file is free once the first ends, even by a kill. Pipes and devices can be shared.
- `--ready TRACE` unpacks the groups that hold the trace's pages, in the order that it first needs
  them, without waiting for a request and before answering any. These ready groups are never
  dropped. Each counts once in `stats`, but a page is only served and recorded once it's asked for.
  A damaged group is passed over silently. A bad trace is refused as by `simulate`, and leaves an
  old record as it was. The record can't be the trace, so record to another file and rename that.

Ready groups count toward `--cache`. If that's smaller than the program, they take at most three
quarters of it, and leave room for the image's largest group. A group that would break either rule
is passed over, and later ones are still tried. The other groups can use all that's left. To see
what the ready ones take, run `echo stats | ./coldpack serve image --ready TRACE`.

## The report

This is for CPython 3.11, with traces recorded from eight short scripts, and `--budget 130%`:

    program  6,831,736 bytes in 1,668 pages, with 845 used by 8 runs
    image    2,914,927 bytes in 113 groups: 0 stored, 61 quick, 52 tight
    budget   3,218,161 bytes

    mean simulated start          image bytes  groups  seeks  KiB read  KiB unpacked     ms
    original order, all tight       2,407,918      70     52     1,705         4,400  63.97
    original order, in budget       3,143,846      70     53     2,222         4,400  16.68
    grouped, all tight              2,475,509      48      3     1,088         2,974  36.74
    grouped, in budget (written)    2,914,927      48      4     1,437         2,974   4.68

    A start takes 28% of the time that it would in the original order with the same budget.
    Runs that are faster: 8. Runs that are slower: 0.

If the original order is written, "(written)" is on its row, and one of these ends the report:

    The original order is written, since a grouped start would take 131% of the time.
    The original order is written, since the grouped pages don't fit in the budget.

A simulated start reads the index, and then reads and unpacks each group when it first needs one of
its pages. With `--cache`, it does so each time that `serve` would. It pays the latency unless the
group is close enough ahead to reach by reading on. These figures are for the runs that the image
was packed for, so give `simulate` some others as well.

The default speeds of the coders are about what the first version reached on machine code, on one
core of an AMD EPYC.

The image's format is described at the top of src/index.stet, src/quick.stet and src/tight.stet.
The files beside them whose names end in `_format` state it exactly, for the proofs.

## Speed and memory

`slow/load.sh ./coldpack PROGRAM` makes up 200 traces for a large program, and times the command on
them. These figures are for 512 MiB of machine code and data, on four shared cores of a Xeon. The
time on the clock varied by up to half between runs.

| | On the clock | CPU time | Memory |
|-|-|-|-|
| `pack`, to an image of 188 MB | 11 s | 32 s | 263 MB |
| `read`, for each page | 2 ms | 1.5 ms | 2 MB |
| `serve`, for a start of 14,000 pages | 0.5 s | 0.4 s | 69 MB |
| `unpack -o FILE` | 2.2 s | 6 s | 215 MB |

- `pack` holds the image in memory, and reads the program from its file as it goes. It holds the
  program too if that comes from a pipe, or if a page is under 1,024 bytes.
- With traces, `pack` compresses the program once in each order. To write the original order, it
  compresses it a third time, which takes about half as long again, in about the same memory.
- `unpack -o FILE` holds a group until its last page is written, so scattered groups take more
  memory. To standard output, a pipe or a device, it holds the whole program.
- `serve` holds the index, the kept groups and the group that it's unpacking. With `--cache 4MiB`,
  that start takes 12 MB. Each kept group also takes about 150 bytes, which the limit leaves out.
  Groups of many different sizes waste some memory: at worst, we saw a 100 MiB cache level off at
  158 MiB.
- `--ready` with that start's own trace takes 0.3 s before the first reply, and halves the time of
  the start itself. With another run's trace and `--cache 4MiB`, the other groups get only 1 MiB,
  and the start takes twice as long as with none ready.
- Packing is fastest for groups of up to 64 KiB, which is the default size. A group of over 2 MiB
  gets a shorter search for matches, which made machine code up to 1.3% larger. With 2 MiB pages and
  a trace, 64 MiB of 8-bit weights take 7 s, or 17 s as one group.

## Limits

- **A write that keeps a program's size and time may go unnoticed,** such as one through a memory
  mapping. If it comes while `pack` reads the program, the image can have some of the new bytes.
- **Very large groups take much memory,** and each is packed on one core. A group of 1 GiB took
  105 s and 6 GiB, and `pack` works on one for each core at once.
- **`--ready` can still slow a start** if the cache is small and the trace is a poor guess. Only
  `stats` shows it. `simulate` has no `--ready`, and ignores a trace's repeats, which `serve` may
  have to unpack again.
- **A repeated start can unpack far more than the first.** Once all of a group's pages have been
  served, it's always among the first to be dropped. So in a full cache, two such groups that are
  used in turn can drop each other at every request.
- **Quick groups can make an image both larger and slower** than all tight, on a slow simulated
  disk, since they lengthen the gaps that runs read through. The report's rows show it.
- **`pack` can refuse a budget that an image it has written would meet.** The grouped pages have to
  fit with no quick groups, even if quick ones would be smaller.
- **Standard error isn't checked against the inputs.** `read image 0 >> image 2>&1` is refused, but
  the message is added to the image, which every command then refuses.
- **An interrupted `unpack -o out` leaves a hidden `.out.*.saving~` file** until `out` is next
  saved. The old `out` is unharmed.

## What's proved, checked and tested

`stet prove --list-claims` lists the claims. One about what a file holds supposes that nothing
changes the file while it's read. Except under *Damage*, a claim says nothing of a call that
panics, and none covers running out of memory.

**Proved**
- *Every page reads back.* An image that `pack` goes on to save has each page of the program, and
  that's the page that `read` and `unpack` take from it. `pack`'s half rests on the check below,
  which is proved to miss no page. If the index and a page's group are sound, then only a failing
  disk can stop `read` from finding that page, whatever the other groups hold.
- *Each coder undoes its own work.* Any block that either coder makes unpacks to the bytes that it
  was made from. That covers the match finders, the parsers and the range coder's vector lanes.
  The index reads back too.
- *Each page is stored once.* Any layout that `pack` plans, or that any command accepts from an
  image, has every page in exactly one place. `read`'s fast lookup only answers if the full decoder
  would accept the index and give the same answer.
- *Reading a page unpacks one group.* `read` reads only the index and the group that holds the page,
  and unpacks at most that group.
- *Serving.* A page that `serve` sends is the one that was just asked for, as the image has it,
  whatever came before. A page whose group is sound never gets an error. Even if the file changes, a
  page comes from bytes that match the checksum in the first index. A request reads and unpacks at
  most its own group, and none if that's kept. An error leaves the cache and the counts as they
  were.
- *Ready groups.* Before any request is read, each of the trace's groups is ready, unless it's
  damaged or would take the ready groups past their share, and no other group is kept. In a cache
  that's smaller than the program, they take at most three quarters, and leave room for any group
  that it could keep without them. That a larger cache has that room is only tested. A ready group
  is never dropped, and a request for one of its pages gets that page without reading or unpacking
  anything. Unless the disk fails, a request other than `stats` gets the same reply from an
  unchanging image, whatever is ready. Which groups win if they don't all fit is only tested.
- *The cache.* The kept groups' bytes, with the ready ones, never exceed the limit. A group that's
  handed to the cache is kept if it fits beside the ready ones, and nothing is dropped if there's
  already room. That `serve` hands over each group that it unpacks for a request is only tested,
  and so is which group gets dropped.
- *The record.* A page is only passed to the record once it's asked for, and before its reply is
  sent. An old record is only emptied once the image and any trace are accepted. What the file then
  holds is only tested, and so is its being the same with `--ready`.
- *The budget.* The image that's saved is within its budget, in bytes or as a percentage, and has
  exactly the size that was planned. What's written is its header, its index and each whole block,
  once and in order.
- *The choice.* With traces and without `--always-group`, no order that fits the budget has a faster
  mean simulated start, on those traces, than the image that's saved. A single run may still be
  slower. The original order is only saved if its mean is strictly faster or the grouped pages don't
  fit, and never with `--always-group`. Working out those times is only tested.
- *The order.* In a grouped image, no group is first used sooner than one before it. Pages that no
  run uses go last, in their original order and in groups of their own, and never get the quick
  coder.
- *Damage.* A group is only unpacked successfully if its bytes match the checksum in the index. No
  image, even a forged one, can cause a panic while its index is read, while `read` gets a page, or
  while it's unpacked whole in memory. That doesn't cover `serve`, `simulate` or `unpack -o` once
  they have the index. The full index decoder and both coders' decoders always end.
- *Inputs.* A command only writes to `-o`, to its record or to standard output after the system has
  said that it isn't one of the command's input files. Standard output may be an input if it's a
  terminal, a socket or the like. A record of /dev/null isn't checked, and nor is standard error.

**Where the proofs stop**
- They end at the library's calls that write a file or print. In `read` and `unpack`, the few lines
  that lead to those calls are only tested, and so is that anything gets written.
- For `serve`, they begin with a parsed trace or request, and end with a reply that's yet to be
  spelled out as bytes. That every request gets a reply is only tested, as are the `stats` figures,
  the errors' wording and the exit code.
- For `pack` and `unpack`, they begin once the input is open and the traces are parsed. Opening the
  right file is only tested.
- Reading the options, such as what `30MiB` means, is only tested. So is passing them on, apart from
  the budget and `--always-group`.
- They don't show that `pack` succeeds. A mistake elsewhere in it, such as packing the wrong pages
  into a group, would stop it at the check below.

**Checked on every run**
- Before an image is saved, it's unpacked, and each page is compared with the program.
- Before the original order is saved, its index is checked to be the one that was compared.
- The planned groups are checked to hold each page once.
- Before `unpack -o` replaces its file, it checks that it has written every page.

**Only tested**
- The coders give the same bytes as the plain ones in test/plain/, on real and generated input.
  Grouped images and their reports are the same as the first version's, apart from the version,
  the checksums, groups of over 2 MiB and the count of tied runs. Every command reads that
  version's images.
- A group of over 2 MiB takes about as long for each byte as a 2 MiB one, and grows by 3% at most.
  That's tried on weights, and for size, on the command's own machine code too.
- Which pages share a group, which of the used groups move to the quick coder, and the simulation,
  which is compared with a plain model.
- `serve` keeps and unpacks the same groups as a plain cache, with ready groups or without. With
  none, `simulate` charges for those.
- Of several servers with one record, only one goes on, and the record has just its pages.
- `serve` carries on when `pack` replaces its image, and doesn't panic if it's overwritten.
- `pack` refuses a budget only if neither order fits, and names the smaller size.
- The report's `image` line and its "(written)" row describe the saved file.
- The report's counts of faster and slower runs go by exact times, and leave out ties.
- Passing over groups that can't fit the budget changes nothing.
- `read`'s fast lookup answers for every sound index. If it didn't, `read` would only be slower.
- Of several damaged groups, `unpack` names the first. It accepts every sound image.
- No image makes `unpack -o` or `simulate` panic once its index is read.
- Flipped bits are noticed, and so are pages in the wrong place, whichever of nine common checksums
  they end with. A group's checksum is 32 bits of XXH64, so about one accident in four billion gets
  past it. It isn't a defense against forgery.
- A write to the program while it's being packed never gets into the image, if it changes the file's
  size or time.
- A crash or a failing disk leaves the old image or the new one.
