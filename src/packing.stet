// Packs a program: groups its pages, and gives the quick coder to as many busy groups as fit. It
// keeps the original order instead if that starts faster, or if only that fits.
import big
import cores
import ./blocks { Block, Offer, Purpose }
import ./buckets
import ./budget { Budget }
import ./grouping
import ./image { Draft, Image }
import ./index { Index }
import ./layout { GroupPages, Layout, PageSize, Paging }
import ./source { Source }
import ./startup { Machine }
import ./traces { Trace }

pub data Job {
  program: read Source,
  runs: [Trace],
  machine: Machine,
  page_size: PageSize,
  group_pages: GroupPages,
}

// One order of the pages, before and after its busy groups moved to the quick coder.
pub data Stages { tight: Index, final: Index }

pub type Order = grouped | original

// The pages in both orders, each packed for a budget of `limit` bytes. With no traces, there's no
// original order to compare with.
pub data Orders { grouped: Stages, original: Stages?, limit: Int }

pub fn Orders.stages(self, order: Order) -> read Stages {
  match order {
    :grouped => @grouped
    :original => @original else panic("an order is only chosen if it's been packed")
  }
}

// The size that a budget's percentage is of.
pub spec fn Orders.base_size(self) -> Int { @grouped.tight.image_size() }

// `order` is the one that the image has.
pub data Packed { image: Image, order: Order, orders: Orders }

// Whether `final` has the same groups as `tight`, which has none on the quick coder. A group
// that's still on the tight coder has the size that it had there.
spec fn Stages.are_of_same_groups(self) -> Bool {
  @tight.layout == @final.layout
    and (every entry in @tight.entries { entry.coder != :quick })
    and every group, entry in @final.entries {
      entry.coder != :tight or @tight.entries.get(group) == entry
    }
}

pub data OverBudget { needed: Size, limit: Int }

pub fn Job.pack(self, budget: Budget, always_group: Bool = false) -> Packed {
  // The image has the order that `choose` picked, and the index that the report gives for that.
  claim if succeeds {
    last Job.pack_both(self, budget, always_group) returned both
      and both.1 == result.orders
      and Job.choose(self, result.orders, always_group) returned result.order
      and result.image.has_index(result.orders.stages(result.order).final)
  }

  // It's within the budget.
  claim if succeeds {
    result.image.byte_count() <= result.orders.limit
      and budget.allows(result.image.byte_count(), result.orders.base_size())
  }

  // Every page of the program is in it.
  claim if succeeds and result.image.bytes() returns whole {
    index.decode(whole, whole.size) succeeds
  }

  claim every original: List<u8> {
    if succeeds
        and @program.holds(original)
        and result.image.bytes() returns whole
        and index.decode(whole, whole.size) returns contents {
      image.is_image_of(whole, contents, original)
    }
  }

  // A budget is only refused if it doesn't allow the size that's named, which has no quick groups.
  claim if fails OverBudget(refusal) { not budget.allows(refusal.needed, refusal.needed) }

  (draft, orders) = @pack_both(budget, always_group)
  order = @choose(orders, always_group)
  match order {
    :grouped => Packed { image: draft.assemble(@program), order, orders }
    :original => {
      drop(draft)  // Only one image is in memory at a time.
      Packed { image: @original_image(orders.stages(order), orders.limit), order, orders }
    }
  }
}

// Packs the pages in both orders, and keeps the bytes of the grouped one. If that doesn't fit with
// no quick groups, it's left with none.
fn Job.pack_both(self, budget: Budget, always_group: Bool) -> (Draft, Orders) {
  claim if succeeds {
    (draft, orders) = result
    draft.is_fit_for(:image) and draft.has_index(orders.grouped.final)
  }

  // The limit is the whole of the budget, and a percentage is of the grouped pages with none on the
  // quick coder.
  claim if succeeds {
    (draft, orders) = result
    budget.allows(orders.limit, orders.base_size())
      and not budget.allows(orders.limit + 1, orders.base_size())
      and orders.grouped.are_of_same_groups()
      and if orders.base_size() <= orders.limit {
        draft.size <= orders.limit
      } else {
        draft.size == orders.base_size()
      }
  }

  claim if succeeds { follows_use(result.1.grouped.final, @runs) }

  // With traces, the original order gets the same limit, unless the budget is sure to be refused.
  claim if succeeds and not @runs.is_empty() {
    orders = result.1
    if orders.original is some(original) {
      Job.baseline(self, orders.limit) returned original and original.are_of_same_groups()
    } else {
      always_group and orders.base_size() > orders.limit
    }
  }

  layout = grouping.plan(@paging(), @runs, @group_pages, @machine.seek_pages(@page_size))
  var (draft, floors) = @tight_draft(layout, :image)
  limit = budget.limit(draft.size)
  fits = draft.size <= limit

  // This comes while the grouped draft is at its smallest, since both are in memory.
  original: Stages? = if @runs.is_empty() or (always_group and not fits) {
    none
  } else {
    @baseline(limit)
  }

  grouped = if fits {
    @quicken(edit draft, floors, limit, :image)
  } else {
    Stages { tight: draft.contents(), final: draft.contents() }
  }

  (draft, Orders { grouped, original, limit })
}

// Whether the groups are in the order of first use, and unused pages go last and don't have the
// quick coder.
spec fn follows_use(contents: Index, runs: [Trace]) -> Bool {
  grouping.is_in_order_of_use(contents.layout.groups, runs)
    and grouping.has_unused_last(contents.layout.groups, runs)
    and every page, place in contents.layout.places {
      grouping.is_used(runs, page) or contents.entries[place.group].coder != :quick
    }
}

// Returns the order to write, or fails if no order that's allowed fits the budget.
fn Job.choose(self, orders: Orders, always_group: Bool) -> Order fails OverBudget {
  // Neither order that fits the budget starts faster than the chosen one.
  claim if succeeds and not always_group and orders.original is some(original) {
    every other in [original.final, orders.grouped.final] {
      other.image_size() > orders.limit
        or @start_time(orders.stages(result).final).value() <= @start_time(other).value()
    }
  }

  // The original order is only chosen if it's allowed, and it's faster or the only one that fits.
  claim if succeeds and result is :original {
    not always_group
      and orders.original is some(original)
      and original.final.image_size() <= orders.limit
      and (orders.grouped.final.image_size() > orders.limit
        or @start_time(original.final).value() < @start_time(orders.grouped.final).value())
  }

  grouped = orders.grouped
  limit = orders.limit
  var needed = grouped.tight.image_size()
  if not always_group and orders.original is some(original) {
    if @prefers_original(original.final, grouped.final, limit) { return :original }
    needed = min(needed, original.tight.image_size())
  }

  if grouped.tight.image_size() > limit { fail OverBudget { needed, limit } }
  :grouped
}

// A tie goes to the grouped image.
fn Job.prefers_original(self, original: Index, grouped: Index, limit: Int) -> Bool {
  if original.image_size() > limit { return false }
  grouped.image_size() > limit or @start_time(original).compare(@start_time(grouped)) < 0
}

fn Job.start_time(self, contents: Index) -> big.Integer {
  startup.exact_time(startup.simulate_all(contents, @runs, @machine), @machine)
}

// Packs the pages in their original order for comparison, with the same coders and the same limit.
fn Job.baseline(self, limit: Int) -> Stages {
  claim if succeeds {
    Layout.in_order(@paging(), @group_pages) returned result.final.layout
  }

  claim if succeeds { result.are_of_same_groups() }
  claim if succeeds {
    result.final.image_size() <= max(limit, result.tight.image_size())
  }

  var (draft, floors) = @tight_draft(Layout.in_order(@paging(), @group_pages), :sizes)
  @quicken(edit draft, floors, limit, :sizes)
}

// Packs the baseline again, and this time keeps its bytes. Keeping them the first time would double
// the memory that it takes to write a grouped image.
fn Job.original_image(self, baseline: Stages, limit: Int) -> Image {
  claim if succeeds { result.has_index(baseline.final) }
  claim if succeeds and result.bytes() returns whole { index.decode(whole, whole.size) succeeds }
  claim every original: List<u8> {
    if succeeds
        and @program.holds(original)
        and result.bytes() returns whole
        and index.decode(whole, whole.size) returns contents {
      image.is_image_of(whole, contents, original)
    }
  }

  var (draft, floors) = @tight_draft(baseline.tight.layout, :image)
  stages = @quicken(edit draft, floors, limit, :image)
  if stages != baseline { fail source.Changed {} }
  draft.assemble(@program)
}

fn Job.paging(self) -> Paging {
  Paging { program_size: @program.size(), page_size: @page_size }
}

// Packs every group with the tight coder. It also returns a floor for each group's quick size.
fn Job.tight_draft(self, take layout: Layout, purpose: Purpose) -> (Draft, List<Size>) {
  claim if succeeds { result.0.layout == layout and result.0.is_fit_for(purpose) }
  claim if succeeds {
    every block in result.0.blocks { block.entry.coder != :quick }
  }

  results = @tight_blocks(layout, purpose)
  floors = results.map(tight => tight.quick_floor)
  var packed = List<Block>()
  spec made = results
  prove every tight in results {
    tight.block.is_fit_for(purpose) and tight.block.entry.coder != :quick
  }

  for i, tight in take results {
    invariant packed == made[..i].map(each => each.block)

    packed.push(take tight.block)
  }

  (Draft.new(layout, packed), floors)
}

fn Job.tight_blocks(self, layout: Layout, purpose: Purpose) -> List<blocks.Tight> {
  claim if succeeds { blocks.are_tight_for(result, purpose) }

  batches = cores.map(layout.batches(layout.all_groups()), batch => {
    blocks.pack_tight(batch.size, purpose, i => layout.gather(batch[i], @program))
  })

  prove every i in 0..batches.size { blocks.are_tight_for(batches[i], purpose) }
  joined(batches)
}

// This moves the items, where `flatten` would copy them.
fn joined<R: Owned + Copy>(take batches: List<List<R>>) -> List<R> {
  claim identical(result, batches.flat_map(batch => batch))
  claim every item in result {
    any batch in batches {
      any each in batch { identical(item, each) }
    }
  }

  var results = List<R>()
  for batch in take batches { results.append(batch) }
  results
}

// Moves groups to the quick coder, from the busiest. One that doesn't fit is passed over, and so is
// one whose extra bytes would take longer to read than the quick coder saves.
//
// Once the budget is nearly spent, most groups are ruled out by their floors. So the quick coder
// works a wave ahead of the choosing, and only on the groups that may still fit.
fn Job.quicken(
  self,
  edit draft: Draft,
  take floors: List<Size>,
  limit: Int,
  purpose: Purpose,
) -> Stages {
  proved require draft.is_fit_for(purpose)
  claim draft.size <= max(limit, old draft.size)
  claim draft.is_fit_for(purpose) and draft.layout == old draft.layout
  claim if succeeds {
    result.tight == (old draft).contents() and result.final == draft.contents()
  }

  claim if succeeds {
    result.tight.image_size() == old draft.size and result.final.image_size() == draft.size
  }

  claim every group, block in draft.blocks {
    block.entry.coder != :tight or block == (old draft.blocks)[group]
  }

  claim if succeeds and (old draft.blocks).all(block => block.entry.coder != :quick) {
    result.are_of_same_groups()
  }

  // A group that no run uses keeps its block.
  claim every group, block in draft.blocks {
    grouping.is_group_used(draft.layout, @runs, group) or block == (old draft.blocks)[group]
  }

  tight = draft.contents()
  busiest = grouping.busiest_first(draft.layout, @runs)
  var ready = Map<Size, Block>()
  for rank, group in busiest {
    invariant draft.layout == old draft.layout
    invariant every each, block in draft.blocks {
      busiest.has(each) or block == (old draft.blocks)[each]
    }

    invariant every each, block in draft.blocks {
      block.entry.coder != :tight or block == (old draft.blocks)[each]
    }

    invariant every _, block in ready { block.is_offer_for(purpose) }

    may_fit = floors[group] <= draft.room_for(group, limit)
    if may_fit and not ready.has(group) {
      wave = next_wave(draft, limit, floors, busiest[rank..], ready)
      for i, offer in take @quick_offers(draft, limit, wave, purpose) {
        match take offer {
          :packed(block) => ready[wave[i]] = block
          :too_large(floor) => floors[wave[i]] = floor
        }
      }
    }

    block = ready.swap_remove(group) else continue
    size = draft.layout.group_size(group)
    is_faster =
      @machine.load_time(block.entry, size) < @machine.load_time(draft.blocks[group].entry, size)
    if is_faster { draft.replace_within(limit, group, block) }
  }

  Stages { tight, final: draft.contents() }
}

// A wave has at least this many bytes and this many groups, so that it keeps every core busy.
const wave_size = 16 << 20
const wave_groups = 8

// Returns the first of the waiting groups that may fit, and that aren't ready yet.
fn next_wave(
  draft: Draft,
  limit: Int,
  floors: [Size],
  waiting: [Size],
  ready: Map<Size, Block>,
) -> List<Size> {
  var wave = List<Size>(), size = 0
  for group in waiting {
    if size >= wave_size and wave.size >= wave_groups { break }
    if floors[group] <= draft.room_for(group, limit) and not ready.has(group) {
      wave.push(group)
      size += draft.layout.group_size(group)
    }
  }

  wave
}

fn Job.quick_offers(self, draft: Draft, limit: Int, wave: [Size], purpose: Purpose) -> List<Offer> {
  claim if succeeds {
    every offer in result {
      if offer is :packed(block) { block.is_offer_for(purpose) }
    }
  }

  batches = cores.map(draft.layout.batches(wave), batch => {
    var scratch = buckets.new()
    batch.map(group => {
      bytes = draft.layout.gather(group, @program)
      blocks.pack_quick(bytes, draft.room_for(group, limit), purpose, edit scratch.value)
    })
  })

  prove every batch in batches {
    every offer in batch {
      if offer is :packed(block) { block.is_offer_for(purpose) }
    }
  }

  joined(batches)
}
