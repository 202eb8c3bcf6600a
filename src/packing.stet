// Packs a program: groups its pages, and gives the quick coder to as many busy groups as fit.
import ./budget { Budget }
import ./grouping
import ./image { Draft }
import ./index { Index }
import ./layout { GroupPages, Layout, PageSize, Paging }
import ./startup { Machine }
import ./traces { Trace }

pub data Job {
  program: [u8],
  runs: [Trace],
  machine: Machine,
  page_size: PageSize,
  group_pages: GroupPages,
}

// One order of the pages, before and after its busy groups moved to the quick coder.
pub data Stages { tight: Index, final: Index }

// `tight_size` is the image's size before any group moved, and `limit` is the budget in bytes.
pub data Packed { image: List<u8>, stages: Stages, tight_size: Size, limit: Int }

pub data OverBudget { needed: Size, limit: Int }

pub fn Job.pack(self, budget: Budget) -> Packed fails OverBudget {
  claim if succeeds { result.image.size <= result.limit }
  claim if succeeds and budget is :bytes(size) { result.image.size <= size }
  claim if succeeds and budget is :percent(percent) {
    100 * result.image.size <= percent * result.tight_size
  }

  layout = grouping.plan(@paging(), @runs, @group_pages, @machine.seek_pages(@page_size))
  var draft = Draft.new(@program, layout)
  tight_size = draft.size
  limit = budget.limit(tight_size)
  if tight_size > limit { fail OverBudget { needed: tight_size, limit } }
  stages = @quicken(edit draft, limit)
  Packed { image: draft.assemble(@program), stages, tight_size, limit }
}

// Packs the pages in their original order for comparison, with the same coders and the same limit.
pub fn Job.baseline(self, limit: Int) -> Stages {
  var draft = Draft.new(@program, Layout.in_order(@paging(), @group_pages))
  @quicken(edit draft, limit)
}

fn Job.paging(self) -> Paging {
  Paging { program_size: @program.size, page_size: @page_size }
}

// Moves groups to the quick coder, from the busiest. One that doesn't fit is passed over, and so is
// one whose extra bytes would take longer to read than the quick coder saves.
fn Job.quicken(self, edit draft: Draft, limit: Int) -> Stages {
  claim draft.size <= max(limit, old draft.size)

  tight = draft.contents()
  busiest = grouping.busiest_first(draft.layout, @runs)
  for rank, block in take image.pack_groups(@program, draft.layout, busiest, :quick) {
    group = busiest[rank]
    size = draft.layout.group_size(group)
    is_faster = @machine.load_time(block.entry(), size)
      < @machine.load_time(draft.blocks[group].entry(), size)
    if is_faster { draft.replace_within(limit, group, block) }
  }

  Stages { tight, final: draft.contents() }
}
