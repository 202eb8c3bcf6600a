// Groups pages by which runs use them, and orders the groups by first use.
//
// 1. Pages that exactly the same runs use are cut into groups, in the order of their first use.
// 2. That can leave many small groups, each of which costs a seek and compresses badly. So a small
//    group takes in others with similar runs, for as long as that makes the runs cheaper.
// 3. Pages that no run uses go last, in their original order, and never share a group with the
//    rest.
part proofs/grouping

import ./layout { GroupPages, Layout, Paging }
import ./traces { Trace }

// A small group looks for partners among this many that are first used after it. Pages that go
// together are used at about the same time, and without a bound the search would be quadratic.
const search_window = 1024

pub spec fn is_used(runs: [Trace], page: Int) -> Bool {
  any run in runs { run.has(page) }
}

// Whether some run uses one of the pages after no more than `count` others.
pub spec fn is_needed_by(runs: [Trace], pages: [Int], count: Int) -> Bool {
  any run in runs {
    any position in 0..min(count + 1, run.size) { pages.has(run[position]) }
  }
}

// No group is needed sooner than one that comes before it.
pub spec fn is_in_order_of_use(groups: [List<Int>], runs: [Trace]) -> Bool {
  every later in 0..groups.size {
    every earlier in 0..later {
      every count: Size {
        if is_needed_by(runs, groups[later], count) { is_needed_by(runs, groups[earlier], count) }
      }
    }
  }
}

// The pages that no run uses are in groups of their own, after the rest and in their original
// order.
pub spec fn has_unused_last(groups: [List<Int>], runs: [Trace]) -> Bool {
  every first in 0..groups.size {
    every page in groups[first] {
      is_used(runs, page) or every later in first..groups.size {
        every other in groups[later] {
          not is_used(runs, other) and (later == first or page < other)
        }
      }
    }
  }
}

// How the runs use a page or a group.
data Usage {
  runs: List<u64>,  // A bit for each run.
  digest: u64,      // The words of `runs`, joined by OR. Groups with no bit in common share no run.
  run_count: Size,
  first_use: Size,  // The fewest other pages that any run uses before it.
}

fn Usage.add(edit self, other: Usage) {
  claim @first_use == min(old @first_use, other.first_use)

  @run_count += other.run_count - @shared_runs(other)
  for i, word in other.runs { @runs[i] |= word }
  @digest |= other.digest
  @first_use = min(@first_use, other.first_use)
}

inline fn Usage.shared_runs(self, other: Usage) -> Size {
  var count = 0
  for i, word in @runs { count += (word & other.runs[i]).count_ones() }
  count
}

// Returns the usage of each page, or none for one that no run uses.
fn page_usage(page_count: Size, runs: [Trace]) -> List<Usage?> {
  claim result.size == page_count
  claim every page in 0..page_count { is_usage_of(result[page], page, runs, []) }

  var usage: List<Usage?> = List.filled(page_count, none)
  for run, trace in runs {
    for position, page in trace {
      invariant every each in 0..page_count {
        is_usage_of(usage[each], each, runs[..run], trace[..position])
      }

      if usage[page] is none {
        usage[page] = Usage {
          runs: List.filled(runs.size.ceil_div(64), u64(0)),
          digest: 0,
          run_count: 0,
          first_use: position,
        }
      }

      edit used = usage[page] else panic("it was just set")
      used.runs[run / 64] |= u64(1) << (run % 64)
      used.digest |= u64(1) << (run % 64)
      used.run_count += 1
      used.first_use = min(used.first_use, position)
    }
  }

  usage
}

// Whether `usage` has a page's first use in some whole runs and the start of one more.
spec fn is_usage_of(usage: Usage?, page: Int, runs: [Trace], start: [Size]) -> Bool {
  found = usage else return not is_used(runs, page) and not start.has(page)
  first = found.first_use
  (start.get(first) == page or any run in runs { run.get(first) == page })
    and is_not_before(start, page, first)
    and every run in runs { is_not_before(run, page, first) }
}

spec fn is_not_before(run: [Size], page: Int, position: Int) -> Bool {
  every earlier in 0..min(position, run.size) { run[earlier] != page }
}

data Group { pages: List<Size>, usage: Usage }

// Whether runs use all of its pages, and `first_use` is the earliest that any does.
spec fn Group.is_timed_by(self, runs: [Trace]) -> Bool {
  first = @usage.first_use
  (any page in @pages {
    any run in runs { run.get(first) == page }
  })
    and every page in @pages {
      is_used(runs, page) and every run in runs { is_not_before(run, page, first) }
    }
}

spec fn are_timed_by(groups: [Group], runs: [Trace]) -> Bool {
  every group in groups { group.is_timed_by(runs) }
}

fn Group.add(edit self, other: Group) {
  claim every runs: List<Trace> {
    if (old self).is_timed_by(runs) and other.is_timed_by(runs) { @is_timed_by(runs) }
  }

  @pages.extend(other.pages)
  @usage.add(other.usage)
}

// `seek_pages` is how many pages could be loaded in the time that a seek takes.
pub fn plan(paging: Paging, runs: [Trace], group_pages: GroupPages, seek_pages: F64) -> Layout {
  claim result.paging == paging
  claim is_in_order_of_use(result.groups, runs) and has_unused_last(result.groups, runs)

  var used = List<Group>(), unused = List<Size>()
  for page, usage in page_usage(paging.page_count(), runs) {
    invariant are_timed_by(used, runs)

    if usage is some(found) {
      used.push(Group { pages: [page], usage: found })
    } else {
      unused.push(page)
    }
  }

  used.sort_by_int(page => page.usage.first_use)
  var merged = merge_similar(join_equal(used, group_pages), group_pages, seek_pages)
  merged.sort_by(group => (group.usage.first_use, -group.usage.run_count))

  busy = merged.map(group => group.pages.sorted())
  idle = unused.chunks(group_pages).map(pages => copy pages)

  prove every i in 0..busy.size {
    every count: Size {
      is_needed_by(runs, busy[i], count) == (count >= merged[i].usage.first_use)
    }
  } by {
    first_use_is_when_needed(Group { ..merged[i], pages: busy[i] }, runs)
  }

  proof chunks_rise(unused, idle, group_pages)
  proof used_then_unused(busy, idle, runs)
  Layout.of(paging, busy + idle) else panic("each page is in one group")
}

// Joins pages that have the same runs. The pages and the groups are both in order of first use.
fn join_equal(take pages: List<Group>, group_pages: GroupPages) -> List<Group> {
  claim every runs: List<Trace> {
    if are_timed_by(pages, runs) { are_timed_by(result, runs) }
  }

  var groups = List<Group>(), latest = Map<List<u64>, Size>()
  for page in take pages {
    if latest.get(page.usage.runs) is some(at) and groups[at].pages.size < group_pages {
      groups[at].add(page)
    } else {
      latest[page.usage.runs] = groups.size
      groups.push(page)
    }
  }

  groups
}

fn merge_similar(
  take groups: List<Group>,
  group_pages: GroupPages,
  seek_pages: F64,
) -> List<Group> {
  claim every runs: List<Trace> {
    if are_timed_by(groups, runs) { are_timed_by(result, runs) }
  }

  // The earliest group is kept last, so that taking one from the window moves few others.
  var merged = List<Group>(), waiting = List<Group>()
  while groups.pop() is some(group) {
    if group.pages.size == group_pages { merged.push(group) } else { waiting.push(group) }
  }

  merged.reverse()
  while waiting.pop() is some(earliest) {
    invariant every runs: List<Trace> {
      if are_timed_by(old groups, runs) {
        are_timed_by(merged, runs) and are_timed_by(waiting, runs)
      }
    }

    var group = earliest
    while best_partner(group, waiting, group_pages, seek_pages) is some(at) {
      group.add(waiting.remove(at))
    }

    merged.push(group)
  }

  merged
}

// Returns the position of the waiting group that it would save the most to merge with, if any.
fn best_partner(group: Group, waiting: [Group], group_pages: GroupPages, seek_pages: F64) -> Size? {
  var best: Size? = none, best_saving = 0.0
  for at in reverse max(waiting.size - search_window, 0)..waiting.size {
    other = waiting[at]
    if group.usage.digest & other.usage.digest == 0 { continue }
    if group.pages.size + other.pages.size > group_pages { continue }

    // A run that uses both saves a seek, and a run that uses one loads the other's pages for
    // nothing.
    shared = group.usage.shared_runs(other.usage)
    wasted = (group.usage.run_count - shared) * other.pages.size
      + (other.usage.run_count - shared) * group.pages.size
    saving = F64(shared) * seek_pages - F64(wasted)
    if saving > best_saving { (best, best_saving) = (at, saving) }
  }

  best
}

pub spec fn is_group_used(layout: Layout, runs: [Trace], group: Int) -> Bool {
  0 <= group < layout.groups.size and any page in layout.groups[group] { is_used(runs, page) }
}

// Returns the groups that some run uses, from the one that the most runs use. Among equals, the one
// that's needed first comes first.
pub fn busiest_first(layout: Layout, runs: [Trace]) -> List<Size> {
  claim every group in result { is_group_used(layout, runs, group) }

  var tallies = List.filled(layout.groups.size, Tally {})
  for run, trace in runs {
    for position, page in trace {
      invariant every group, each in tallies {
        each.run_count == 0 or is_group_used(layout, runs, group)
      }

      edit tally = tallies[layout.places[page].group]
      tally = Tally {
        run_count: tally.run_count + Int(tally.last_run != run),
        last_run: run,
        first_use: min(tally.first_use, position),
      }
    }
  }

  layout.all_groups()
    .filter(group => tallies[group].run_count > 0)
    .sorted_by(group => (-tallies[group].run_count, tallies[group].first_use))
}

type Tally { run_count: Int = 0, last_run: Int = -1, first_use: Int = Int.max_value() }
