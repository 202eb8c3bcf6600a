// Packs a program: groups its pages, and gives the quick coder to as many busy groups as fit. It
// keeps the original order instead if that starts faster, or if only that fits.
part packing_coders

import big
import cores
import ./blocks { Block, Entry, Offer, Purpose }
import ./buckets
import ./budget { Budget }
import ./grouping
import ./image { Draft, Image }
import ./index { Index }
import ./layout { GroupPages, Layout, PageSize, Paging }
import ./source { Source }
import ./startup { Machine }
import ./traces { Trace }

pub data Job {
  program: read Source,
  runs: [Trace],
  machine: Machine,
  page_size: PageSize,
  group_pages: GroupPages,
}

// One order of the pages, before and after its busy groups moved to the quick coder.
pub data Stages { tight: Index, final: Index }

pub type Order = grouped | original

// The pages in both orders, each packed for a budget of `limit` bytes. With no traces, there's no
// original order to compare with.
pub data Orders { grouped: Stages, original: Stages?, limit: Int }

pub fn Orders.stages(self, order: Order) -> read Stages {
  match order {
    :grouped => @grouped
    :original => @original else panic("an order is only chosen if it's been packed")
  }
}

// The size that a budget's percentage is of.
pub spec fn Orders.base_size(self) -> Int { @grouped.tight.image_size() }

// `order` is the one that the image has.
pub data Packed { image: Image, order: Order, orders: Orders }

// Whether `final` has the same groups as `tight`, which has none on the quick coder. A group
// that's still on the tight coder has the size that it had there.
spec fn Stages.are_of_same_groups(self) -> Bool {
  @tight.layout == @final.layout
    and (every entry in @tight.entries { entry.coder != :quick })
    and every group, entry in @final.entries {
      entry.coder != :tight or @tight.entries.get(group) == entry
    }
}

pub data OverBudget { needed: Size, limit: Int }

pub fn Job.pack(self, budget: Budget, always_group: Bool = false) -> Packed {
  // The image has the order that `choose` picked, and the index that the report gives for that.
  claim if succeeds {
    last Job.pack_both(self, budget, always_group) returned both
      and both.1 == result.orders
      and Job.choose(self, result.orders, always_group) returned result.order
      and result.image.has_index(result.orders.stages(result.order).final)
  }

  // It's within the budget.
  claim if succeeds {
    result.image.byte_count() <= result.orders.limit
      and budget.allows(result.image.byte_count(), result.orders.base_size())
  }

  // Every page of the program is in it.
  claim if succeeds and result.image.bytes() returns whole {
    index.decode(whole, whole.size) succeeds
  }

  claim every original: List<u8> {
    if succeeds
        and @program.holds(original)
        and result.image.bytes() returns whole
        and index.decode(whole, whole.size) returns contents {
      image.is_image_of(whole, contents, original)
    }
  }

  // A budget is only refused if it doesn't allow the size that's named, which has no quick groups.
  claim if fails OverBudget(refusal) { not budget.allows(refusal.needed, refusal.needed) }

  (draft, orders) = @pack_both(budget, always_group)
  order = @choose(orders, always_group)
  match order {
    :grouped => Packed { image: draft.assemble(@program), order, orders }
    :original => {
      drop(draft)  // Only one image is in memory at a time.
      Packed { image: @original_image(orders.stages(order), orders.limit), order, orders }
    }
  }
}

// Packs the pages in both orders, and keeps the bytes of the grouped one. If that doesn't fit with
// no quick groups, it's left with none.
fn Job.pack_both(self, budget: Budget, always_group: Bool) -> (Draft, Orders) {
  claim if succeeds {
    (draft, orders) = result
    draft.is_fit_for(:image) and draft.has_index(orders.grouped.final)
  }

  // The limit is the whole of the budget, and a percentage is of the grouped pages with none on the
  // quick coder.
  claim if succeeds {
    (draft, orders) = result
    budget.allows(orders.limit, orders.base_size())
      and not budget.allows(orders.limit + 1, orders.base_size())
      and orders.grouped.are_of_same_groups()
      and if orders.base_size() <= orders.limit {
        draft.size <= orders.limit
      } else {
        draft.size == orders.base_size()
      }
  }

  claim if succeeds { follows_use(result.1.grouped.final, @runs) }

  // With traces, the original order gets the same limit, unless the budget is sure to be refused.
  claim if succeeds and not @runs.is_empty() {
    orders = result.1
    if orders.original is some(original) {
      Job.baseline(self, orders.limit) returned original and original.are_of_same_groups()
    } else {
      always_group and orders.base_size() > orders.limit
    }
  }

  layout = grouping.plan(@paging(), @runs, @group_pages, @machine.seek_pages(@page_size))
  var (draft, floors) = @tight_draft(layout, :image)
  limit = budget.limit(draft.size)
  fits = draft.size <= limit

  // This comes while the grouped draft is at its smallest, since both are in memory.
  original: Stages? = if @runs.is_empty() or (always_group and not fits) {
    none
  } else {
    @baseline(limit)
  }

  grouped = if fits {
    @quicken(edit draft, floors, limit, :image)
  } else {
    Stages { tight: draft.contents(), final: draft.contents() }
  }

  (draft, Orders { grouped, original, limit })
}

// Whether the groups are in the order of first use, and unused pages go last and don't have the
// quick coder.
spec fn follows_use(contents: Index, runs: [Trace]) -> Bool {
  grouping.is_in_order_of_use(contents.layout.groups, runs)
    and grouping.has_unused_last(contents.layout.groups, runs)
    and every page, place in contents.layout.places {
      grouping.is_used(runs, page) or contents.entries[place.group].coder != :quick
    }
}

// Returns the order to write, or fails if no order that's allowed fits the budget.
fn Job.choose(self, orders: Orders, always_group: Bool) -> Order fails OverBudget {
  // Neither order that fits the budget starts faster than the chosen one.
  claim if succeeds and not always_group and orders.original is some(original) {
    every other in [original.final, orders.grouped.final] {
      other.image_size() > orders.limit
        or @start_time(orders.stages(result).final).value() <= @start_time(other).value()
    }
  }

  // The original order is only chosen if it's allowed, and it's faster or the only one that fits.
  claim if succeeds and result is :original {
    not always_group
      and orders.original is some(original)
      and original.final.image_size() <= orders.limit
      and (orders.grouped.final.image_size() > orders.limit
        or @start_time(original.final).value() < @start_time(orders.grouped.final).value())
  }

  grouped = orders.grouped
  limit = orders.limit
  var needed = grouped.tight.image_size()
  if not always_group and orders.original is some(original) {
    if @prefers_original(original.final, grouped.final, limit) { return :original }
    needed = min(needed, original.tight.image_size())
  }

  if grouped.tight.image_size() > limit { fail OverBudget { needed, limit } }
  :grouped
}

// A tie goes to the grouped image.
fn Job.prefers_original(self, original: Index, grouped: Index, limit: Int) -> Bool {
  if original.image_size() > limit { return false }
  grouped.image_size() > limit or @start_time(original).compare(@start_time(grouped)) < 0
}

fn Job.start_time(self, contents: Index) -> big.Integer {
  startup.exact_time(startup.simulate_all(contents, @runs, @machine), @machine)
}

// Packs the pages in their original order for comparison, with the same coders and the same limit.
fn Job.baseline(self, limit: Int) -> Stages {
  claim if succeeds {
    Layout.in_order(@paging(), @group_pages) returned result.final.layout
  }

  claim if succeeds { result.are_of_same_groups() }
  claim if succeeds {
    result.final.image_size() <= max(limit, result.tight.image_size())
  }

  var (draft, floors) = @tight_draft(Layout.in_order(@paging(), @group_pages), :sizes)
  @quicken(edit draft, floors, limit, :sizes)
}

// Packs the baseline again, and this time keeps its bytes. Keeping them the first time would double
// the memory that it takes to write a grouped image.
fn Job.original_image(self, baseline: Stages, limit: Int) -> Image {
  claim if succeeds { result.has_index(baseline.final) }
  claim if succeeds and result.bytes() returns whole { index.decode(whole, whole.size) succeeds }
  claim every original: List<u8> {
    if succeeds
        and @program.holds(original)
        and result.bytes() returns whole
        and index.decode(whole, whole.size) returns contents {
      image.is_image_of(whole, contents, original)
    }
  }

  var (draft, floors) = @tight_draft(baseline.tight.layout, :image)
  stages = @quicken(edit draft, floors, limit, :image)
  if stages != baseline { fail source.Changed {} }
  draft.assemble(@program)
}

fn Job.paging(self) -> Paging {
  Paging { program_size: @program.size(), page_size: @page_size }
}
