part of grouping

// Why groups that are sorted by `first_use`, and then the unused pages, are in the right order.

proof fn first_use_is_when_needed(group: Group, runs: [Trace]) {
  require group.is_timed_by(runs)
  claim every count: Size {
    is_needed_by(runs, group.pages, count) == (count >= group.usage.first_use)
  }
}

spec fn do_not_overlap(groups: [List<Size>]) -> Bool {
  every j in 0..groups.size {
    every i in 0..j {
      every page in groups[i] {
        every other in groups[j] { page < other }
      }
    }
  }
}

proof fn chunks_rise(pages: [Size], chunks: [List<Size>], size: GroupPages) {
  require layout.is_rising(pages)
  require every i, chunk in chunks {
    chunk.size <= size
      and i * size + chunk.size <= pages.size
      and chunk == pages[i * size..i * size + chunk.size]
  }

  claim do_not_overlap(chunks)
}

proof fn used_then_unused(busy: [List<Size>], idle: [List<Size>], runs: [Trace]) {
  require is_in_order_of_use(busy, runs), do_not_overlap(idle)
  require every pages in busy {
    every page in pages { is_used(runs, page) }
  }

  require every pages in idle {
    every page in pages { not is_used(runs, page) }
  }

  claim is_in_order_of_use(busy + idle, runs) and has_unused_last(busy + idle, runs)
}
