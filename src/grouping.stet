// Groups pages by which runs use them, and orders the groups by first use.
//
// 1. Pages that exactly the same runs use are cut into groups, in the order of their first use.
// 2. That can leave many small groups, each of which costs a seek and compresses badly. So a small
//    group takes in others with similar runs, for as long as that makes the runs cheaper.
// 3. Pages that no run uses go last, in their original order, and never share a group with the
//    rest.
import ./layout { GroupPages, Layout, Paging }
import ./traces { Trace }

// A small group looks for partners among this many that are first used after it. Pages that go
// together are used at about the same time, and without a bound the search would be quadratic.
const search_window = 1024

// How the runs use a page or a group.
data Usage {
  runs: List<u64>,  // A bit for each run.
  digest: u64,      // The words of `runs`, joined by OR. Groups with no bit in common share no run.
  run_count: Size,
  first_use: Size,  // The fewest other pages that any run uses before it.
}

fn Usage.add(edit self, other: Usage) {
  @run_count += other.run_count - @shared_runs(other)
  for i, word in other.runs { @runs[i] |= word }
  @digest |= other.digest
  @first_use = min(@first_use, other.first_use)
}

inline fn Usage.shared_runs(self, other: Usage) -> Size {
  var count = 0
  for i, word in @runs { count += (word & other.runs[i]).count_ones() }
  count
}

// Returns the usage of each page, or none for one that no run uses.
fn page_usage(page_count: Size, runs: [Trace]) -> List<Usage?> {
  var usage: List<Usage?> = List.filled(page_count, none)
  for run, trace in runs {
    for position, page in trace {
      if usage[page] is none {
        usage[page] = Usage {
          runs: List.filled(runs.size.ceil_div(64), u64(0)),
          digest: 0,
          run_count: 0,
          first_use: position,
        }
      }

      edit used = usage[page] else panic("it was just set")
      used.runs[run / 64] |= u64(1) << (run % 64)
      used.digest |= u64(1) << (run % 64)
      used.run_count += 1
      used.first_use = min(used.first_use, position)
    }
  }

  usage
}

data Group { pages: List<Size>, usage: Usage }

fn Group.add(edit self, other: Group) {
  @pages.extend(other.pages)
  @usage.add(other.usage)
}

// `seek_pages` is how many pages could be loaded in the time that a seek takes.
pub fn plan(paging: Paging, runs: [Trace], group_pages: GroupPages, seek_pages: F64) -> Layout {
  var used = List<Group>(), unused = List<Size>()
  for page, usage in page_usage(paging.page_count(), runs) {
    if usage is some(found) {
      used.push(Group { pages: [page], usage: found })
    } else {
      unused.push(page)
    }
  }

  used.sort_by_int(page => page.usage.first_use)
  var merged = merge_similar(join_equal(used, group_pages), group_pages, seek_pages)
  merged.sort_by(group => (group.usage.first_use, -group.usage.run_count))

  groups =
    merged.map(group => group.pages.sorted()) + unused.chunks(group_pages).map(pages => copy pages)
  Layout.of(paging, groups) else panic("each page is in one group")
}

// Joins pages that have the same runs. The pages and the groups are both in order of first use.
fn join_equal(take pages: List<Group>, group_pages: GroupPages) -> List<Group> {
  var groups = List<Group>(), latest = Map<List<u64>, Size>()
  for page in take pages {
    if latest.get(page.usage.runs) is some(at) and groups[at].pages.size < group_pages {
      groups[at].add(page)
    } else {
      latest[page.usage.runs] = groups.size
      groups.push(page)
    }
  }

  groups
}

fn merge_similar(
  take groups: List<Group>,
  group_pages: GroupPages,
  seek_pages: F64,
) -> List<Group> {
  // The earliest group is kept last, so that taking one from the window moves few others.
  var merged = List<Group>(), waiting = List<Group>()
  while groups.pop() is some(group) {
    if group.pages.size == group_pages { merged.push(group) } else { waiting.push(group) }
  }

  merged.reverse()
  while waiting.pop() is some(earliest) {
    var group = earliest
    while best_partner(group, waiting, group_pages, seek_pages) is some(at) {
      group.add(waiting.remove(at))
    }

    merged.push(group)
  }

  merged
}

// Returns the position of the waiting group that it would save the most to merge with, if any.
fn best_partner(group: Group, waiting: [Group], group_pages: GroupPages, seek_pages: F64) -> Size? {
  var best: Size? = none, best_saving = 0.0
  for at in reverse max(waiting.size - search_window, 0)..waiting.size {
    other = waiting[at]
    if group.usage.digest & other.usage.digest == 0 { continue }
    if group.pages.size + other.pages.size > group_pages { continue }

    // A run that uses both saves a seek, and a run that uses one loads the other's pages for
    // nothing.
    shared = group.usage.shared_runs(other.usage)
    wasted = (group.usage.run_count - shared) * other.pages.size
      + (other.usage.run_count - shared) * group.pages.size
    saving = F64(shared) * seek_pages - F64(wasted)
    if saving > best_saving { (best, best_saving) = (at, saving) }
  }

  best
}

// Returns the groups that some run uses, from the one that the most runs use. Among equals, the one
// that's needed first comes first.
pub fn busiest_first(layout: Layout, runs: [Trace]) -> List<Size> {
  var tallies = List.filled(layout.groups.size, Tally {})
  for run, trace in runs {
    for position, page in trace {
      edit tally = tallies[layout.places[page].group]
      tally = Tally {
        run_count: tally.run_count + Int(tally.last_run != run),
        last_run: run,
        first_use: min(tally.first_use, position),
      }
    }
  }

  layout.all_groups()
    .filter(group => tallies[group].run_count > 0)
    .sorted_by(group => (-tallies[group].run_count, tallies[group].first_use))
}

type Tally { run_count: Int = 0, last_run: Int = -1, first_use: Int = Int.max_value() }
