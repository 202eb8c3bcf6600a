# coldpack

coldpack compresses a program so that it starts quickly. It's for platforms, such as serverless
ones, that start programs from compressed images. Each start touches only a scattered few of a
program's pages, and an ordinary image makes it unpack much that it never uses.

coldpack studies recordings of earlier starts, which are called traces. It puts pages that are used
together into the same group, and compresses each group by itself. A start then reads and unpacks
just a few groups. Every page can still be read, even one that no trace touched.

## A first example

Build the command with `stet build -o coldpack`, and run these steps in the folder that has it.

**Pack a program.** Any file can be a program. It's cut into pages of 4,096 bytes, which are counted
from 0. A trace is a text file for one run, with a page number on each line, in the order of use.
These commands make up a program and two traces, and pack them into the file `image`.

```sh
seq 200000 > program
seq 0 7 300 > first.trace
{ seq 0 7 200; seq 250 5 310; } > second.trace
./coldpack pack program first.trace second.trace -o image
```

`pack` prints a report, which compares the image with one that has the pages in their original
order.

```text
program  1,288,895 bytes in 315 pages, with 55 used by 2 runs
image    24,071 bytes in 21 groups: 0 stored, 0 quick, 21 tight
budget   25,274 bytes

mean simulated start          image bytes  groups  seeks  KiB read  KiB unpacked     ms
original order, all tight          20,997      19      1        20         1,173  13.59
original order, in budget          20,997      19      1        20         1,173  13.59
grouped, all tight                 24,071       3      1         7           170   2.15
grouped, in budget (written)       24,071       3      1         7           170   2.15

A start takes 16% of the time that it would in the original order with the same budget.
Runs that are faster: 2. Runs that are slower: 0.
```

**Serve a start.** `serve` reads page numbers from standard input, and writes each page to standard
output. Here it answers the first run's requests, and records them as a new trace. `simulate` then
says what that start costs.

```sh
./coldpack serve image --record third.trace < first.trace > replies
head -n 3 replies
./coldpack simulate image third.trace
```

The first reply has a line that names the page and its size, and then the page's bytes.

```text
ok 0 4096
1
2
run          pages  groups  seeks  KiB read  KiB unpacked    ms
third.trace     43       3      1         6           172  2.17
```

**Get the program back.** `read` writes one page, and `unpack` writes them all. Both write to
standard output unless `-o` names a file.

```sh
./coldpack read image 42 -o page
./coldpack unpack image | cmp - program
```

Every command exits with 1 for a bad trace, a damaged image or another request that it refuses. It
exits with 2 for a wrong option, or a file that can't be read or written or that changes as it's
read.

**Repack older images to be safe.** `pack` writes version 2 of the format, and every command still
reads version 1. But if a program's pages each end with their own CRC-32C, version 1's checksums
miss whole pages that are swapped or replaced. An image's eighth byte is its version. To repack it,
`unpack` it and `pack` that, or better, pack the original program, in case it's already damaged.

## Packing

`pack` groups pages by which runs use them, and orders the groups by first use. Pages that no run
uses go last, in their original order and in groups of their own.

It has two coders. The tight one makes smaller groups, and the quick one's groups unpack much
faster. Every group starts out tight. Then the busiest groups move to the quick coder, for as long
as the image fits its size budget. A group that no run uses never moves. For CPython 3.11, with
traces of eight short scripts and `--budget 130%`, 61 of 113 groups moved, and a simulated start
took 4.7 ms, against 16.7 ms in the original order.

Regrouping can slow down runs that read straight through a program. So `pack` writes the original
order if that has the lower mean simulated start, or if only that fits the budget. The report then
marks that row as "(written)", and says why. A tie goes to the grouped image.

| Option of `pack` | Default | Meaning |
|-|-|-|
| `--budget` | `105%` | The image's largest size: bytes, as in `30MiB`, or a percentage of the grouped image's size with no quick groups |
| `--page-size` | `4096` | The bytes in a page, up to 2 MiB. The last page may be short |
| `--group-pages` | `16` | The most pages in a group, up to 512 |
| `--always-group` | | Never write the original order in place of the grouped image |
| `--latency` | `200us` | The simulated wait for a read from a new place |
| `--read-speed` | `500` | How fast the image is read, in MB/s |
| `--quick-speed`, `--tight-speed` | `3000`, `90` | How fast each coder unpacks, in MB/s |

A simulated start reads the image's index, and then reads and unpacks each group when it first needs
one of its pages. It pays the latency unless the group is close enough ahead to reach by reading on.
The coders' default speeds were measured with an early build of coldpack, on machine code, on one
core of an AMD EPYC.

The report's figures are for the runs that the image was packed for, so give `simulate` some others
as well. It takes the last four options above, and `serve`'s `--cache`. With that, it charges for a
group each time that `serve` would unpack it.

## Serving

`serve IMAGE` reads the index once, and then answers each line of standard input before it waits for
more. Lines are written as in a trace. Blank lines and comments, which begin with `#`, get no reply.

| Line | Reply |
|-|-|
| a page number | `ok PAGE SIZE` on a line, and then the page's bytes |
| `stats` | `stats served=5 groups=3 unpacked=100 kept=100`: the `ok` replies, the times that a group was unpacked, those groups' bytes in all, and the bytes in the cache now |
| anything else, or a page that's past the end or in a damaged group | `error` and a message, on one line |

Serving goes on after an error, and the exit code is then 1.

- `--cache SIZE` limits the unpacked groups that are kept, as in `8MiB` or `0`. Without it, they all
  are. Groups whose pages have all been served are dropped first, and then the others, each kind
  starting with the one that least recently served a page. To choose a size, try it in `simulate`.
- `--record FILE` writes a trace for `pack`. A page's line is in the file before its reply is sent.
  While one `serve` records to a file, another that would record to it by any name exits with 1.
  The file is free once the first ends, even by a kill. Pipes and devices can be shared.
- `--ready TRACE` unpacks the groups that hold the trace's pages, in the order that it first needs
  them, without waiting for a request and before answering any. These ready groups are never
  dropped. Each counts once in `stats`, but a page is only served and recorded once it's asked for.
  A damaged group is passed over silently. A bad trace is refused as by `simulate`, and leaves an
  old record as it was. The record can't be the trace, so record to another file and rename that.

Ready groups count toward `--cache`. If that's smaller than the program, they take at most three
quarters of it, and leave room for the image's largest group. A group that would break either rule
is passed over, and later ones are still tried. The other groups can use all that's left. To see
what the ready ones take, run `echo stats | ./coldpack serve image --ready TRACE`.

## Speed and memory

`slow/load.sh ./coldpack PROGRAM` makes up 200 traces for a large program, and times the command on
them. These figures are for 512 MiB of machine code and data, on four shared cores of a Xeon. The
time on the clock varied by up to half between runs.

| | On the clock | CPU time | Memory |
|-|-|-|-|
| `pack`, to an image of 188 MB | 11 s | 32 s | 263 MB |
| `read`, for each page | 2 ms | 1.5 ms | 2 MB |
| `serve`, for a start of 14,000 pages | 0.5 s | 0.4 s | 69 MB |
| `unpack -o FILE` | 2.2 s | 6 s | 215 MB |

- `pack` holds the image in memory, and reads the program from its file as it goes. It holds the
  program too if that comes from a pipe, or if a page is under 1,024 bytes.
- With traces, `pack` compresses the program once in each order. To write the original order, it
  compresses it a third time, which takes about half as long again, in about the same memory.
- `unpack -o FILE` holds a group until its last page is written, so scattered groups take more
  memory. To standard output, a pipe or a device, it holds the whole program.
- `serve` holds the index, the kept groups and the group that it's unpacking. With `--cache 4MiB`,
  that start takes 12 MB. Each kept group also takes about 150 bytes, which the limit leaves out.
  Groups of many different sizes waste some memory: at worst, we saw a 100 MiB cache level off at
  158 MiB.
- `--ready` with that start's own trace takes 0.3 s before the first reply, and halves the time of
  the start itself. With another run's trace and `--cache 4MiB`, the other groups get only 1 MiB,
  and the start takes twice as long as with none ready.
- Packing is fastest for groups of up to 64 KiB, which is the default size. A group of over 2 MiB
  gets a shorter search for matches, which made machine code up to 1.3% larger. With 2 MiB pages and
  a trace, 64 MiB of 8-bit weights take 7 s, or 17 s as one group.

## Limits

- **A write that keeps a program's size and time may go unnoticed,** such as one through a memory
  mapping. If it comes while `pack` reads the program, the image can have some of the new bytes.
- **Very large groups take much memory,** and each is packed on one core. A group of 1 GiB took
  105 s and 6 GiB, and `pack` works on one for each core at once.
- **`--ready` can still slow a start** if the cache is small and the trace is a poor guess. Only
  `stats` shows it. `simulate` has no `--ready`, and ignores a trace's repeats, which `serve` may
  have to unpack again.
- **A repeated start can unpack far more than the first.** Once all of a group's pages have been
  served, it's always among the first to be dropped. So in a full cache, two such groups that are
  used in turn can drop each other at every request.
- **Quick groups can make an image both larger and slower** than all tight, on a slow simulated
  disk, since they lengthen the gaps that runs read through. The report's rows show it.
- **`pack` can refuse a budget that an image it has written would meet.** The grouped pages have to
  fit with no quick groups, even if quick ones would be smaller.
- **Standard error isn't checked against the inputs.** `read image 0 >> image 2>&1` is refused, but
  the message is added to the image, which every command then refuses.
- **An interrupted `unpack -o out` leaves a hidden `.out.*.saving~` file** until `out` is next
  saved. The old `out` is unharmed.

## What's proved, and what's only tested

A proved rule holds for every input, while a tested one has only been tried on some. The exact
claims are listed by `stet prove --list-claims`. They suppose that a file doesn't change while it's
read and that memory doesn't run out, and most say nothing about a call that crashes.

**These rules are proved.**

- **Every page reads back.** A saved image has each of the program's pages exactly once, and that's
  the page that `read`, `unpack` and `serve` take from it. Each coder undoes its own work.
- **A page costs one group.** `read` and `serve` unpack at most the page's own group, and `serve`
  unpacks nothing if that group is kept. Damage to other groups can't stop either.
- **The image is within its budget,** and a grouped one has its groups in order of first use. Its
  unused pages go last, and never get the quick coder.
- **The faster order is written.** Without `--always-group`, no order that fits the budget has a
  lower mean simulated start on the traces given. A single run may still be slower.
- **The cache keeps to its limit.** Ready groups keep to their share, and are never dropped. They
  change no reply but `stats`, unless the disk fails. An error leaves the cache as it was.
- **A group has to match its checksum** to be used. No image, even a forged one, can crash the
  reading of an index, the reading of one page by `read`, or unpacking in memory.
- **Inputs aren't overwritten.** A command only writes once the system has said that its output
  isn't one of its input files. Standard output may be one if it's a terminal, a socket or the like.
- **A page is only recorded once it's asked for,** and before its reply is sent.

**Some rules are checked on every run.** Before `pack` saves an image, it unpacks it and compares
each page with the program. The proof that pages read back rests on that check, so it doesn't show
that `pack` succeeds. `pack` also checks that its plan has each page once, and that the original
order is the one that it compared. `unpack -o` checks that it has written every page.

**The rest is only tested.**

- The proofs leave out reading options, traces and requests, and opening the right files. They also
  leave out the last steps that write a page or a reply, the messages and the exit codes.
- Tests cover which pages share a group, which busy groups get the quick coder, when a budget is
  refused, the simulated times and the report.
- They cover which groups the cache keeps and drops, which ready groups win if they don't all fit,
  the `stats` figures, what a record's file holds, and several servers with one record.
- They try flipped bits, misplaced pages and forged indexes, which mustn't crash `serve`, `simulate`
  or `unpack -o` either. A group's checksum has 32 bits, so about one accident in four billion gets
  past it. It isn't a defense against forgery.
- They check that a crash or a failing disk leaves the old image or the new one, and that a write
  that changes a program's size or time while it's packed doesn't get into the image.
- They compare the coders, the cache and the simulation with slow, plain models. They also pin the
  bytes of some images, read images of format version 1, and time the packing of huge groups.

## Working on it

`stet prove --thorough` runs the proofs, and `stet test --thorough --scripts` runs the tests, which
include the example above. AGENTS.md says where the code is, and NOTES.md has the finer rules. The
image's format is described at the top of src/index.stet, src/quick.stet and src/tight.stet. The
files beside them whose names end in `_format` state it exactly, for the proofs.
