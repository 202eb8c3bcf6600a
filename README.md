# coldpack

Compresses a program image so that it starts quickly. From traces of earlier starts, it groups pages
by which runs use them, and orders the groups by first use. The busiest groups get a quick
byte-aligned coder for as long as the image fits its size budget, and the rest get a tight range
coder. It writes the image, and reports simulated startup costs against the original order.

## Using it

Build it with `stet build -o coldpack`. A trace is a text file for one run, with a page number on
each line, in the order of use. This example packs the command itself, with two made-up traces:

    seq 0 3 90 > first.trace
    { seq 0 3 60; seq 100 2 120; } > second.trace
    ./coldpack pack coldpack first.trace second.trace -o image --budget 110%
    ./coldpack read image 42 -o page       # one page, which unpacks only its group
    ./coldpack unpack image | cmp - coldpack
    ./coldpack simulate image first.trace  # each run's cost, and it needn't be one that was packed for

| Option of `pack` | Default | Meaning |
|-|-|-|
| `--budget` | `105%` | The image's largest size: bytes, as in `30MiB`, or a percentage of its size with no quick groups |
| `--page-size` | `4096` | The bytes in a page, up to 2 MiB. The last page may be short |
| `--group-pages` | `16` | The most pages in a group, up to 512 |
| `--latency` | `200us` | The simulated wait for a read from a new place |
| `--read-speed` | `500` | How fast the image is read, in MB/s |
| `--quick-speed`, `--tight-speed` | `3000`, `90` | How fast each coder unpacks, in MB/s |

`simulate` takes the last four too. The exit code is 1 for a bad trace, a damaged image or another
request that's refused, and 2 for a wrong option or a file that can't be read or written.

## The report

This is for CPython 3.11, with traces recorded from eight short scripts, and `--budget 130%`:

    program  6,831,736 bytes in 1,668 pages, with 845 used by 8 runs
    image    2,914,927 bytes in 113 groups: 0 stored, 61 quick, 52 tight
    budget   3,218,161 bytes

    mean simulated start          image bytes  groups  seeks  KiB read  KiB unpacked     ms
    original order, all tight       2,407,918      70     52     1,705         4,400  63.97
    original order, in budget       3,143,846      70     53     2,222         4,400  16.68
    grouped, all tight              2,475,509      48      3     1,088         2,974  36.74
    grouped, in budget (written)    2,914,927      48      4     1,437         2,974   4.68

    A start takes 28% of the time that it would in the original order with the same budget.
    Runs that are faster: 8. Runs that are slower: 0.

A simulated start reads the index, and then reads and unpacks each group when it first needs one of
its pages. It pays the latency unless the group is close enough ahead to reach by reading on. These
figures are for the runs that the image was packed for, so give `simulate` some others as well.

On one core of an AMD EPYC, the quick coder unpacks machine code at about 3.8 GB/s, and the tight
one at 80 to 100 MB/s. On four cores, packing 1 GB from 200 traces takes 25 s and 3 GB of memory,
and reading a page of it takes 10 ms. `pack` and `unpack` hold the whole program in memory.

The image's format is described at the top of src/index.stet, src/quick.stet and src/tight.stet.

## What's proved, checked and tested

**Proved**
- Any layout that's accepted, whether it was planned or read from an image, has every page in
  exactly one place in one group.
- Once the index is read, reading a page reads only that page's group, and unpacks at most one group.
- An image that's saved is no larger than a budget that's given in bytes. A packed image is also
  within a percentage budget, of the size that was worked out before any group moved.
- A group is only unpacked successfully if its bytes match the checksum in the index.
- No bytes can make either coder's decoder panic. That the index's reader can't is only tested.

**Checked on every run**
- Before an image is saved, it's unpacked, and each page is compared with the program.
- The planned groups are checked to hold each page once.

**Only tested**
- Each coder undoes its own work, and `read` gives the right bytes.
- The grouping, the order of the groups, which groups move to the quick coder, and the simulation.
- Damaged images are refused. CRC-32C finds accidents, and isn't a defense against forgery.
- A crash or a failing disk leaves the old image or the new one, and no input is overwritten.
