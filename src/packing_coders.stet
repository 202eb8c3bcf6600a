part of packing

// Packs the groups of one order. They all get the tight coder first, and then the busiest move to
// the quick one.

// Packs every group with the tight coder. It also returns a floor for each group's quick size.
fn Job.tight_draft(self, take layout: Layout, purpose: Purpose) -> (Draft, List<Size>) {
  claim if succeeds { result.0.layout == layout and result.0.is_fit_for(purpose) }
  claim if succeeds {
    every block in result.0.blocks { block.entry.coder != :quick }
  }

  results = @tight_blocks(layout, purpose)
  floors = results.map(tight => tight.quick_floor)
  var packed = List<Block>()
  for tight in take results { packed.push(take tight.block) }

  (Draft.new(layout, packed), floors)
}

fn Job.tight_blocks(self, layout: Layout, purpose: Purpose) -> List<blocks.Tight> {
  claim if succeeds { blocks.are_tight_for(result, purpose) }

  batches = cores.map(layout.batches(layout.all_groups()), batch => {
    blocks.pack_tight(batch.size, purpose, i => layout.gather(batch[i], @program))
  })

  prove every i in 0..batches.size { blocks.are_tight_for(batches[i], purpose) }
  joined(batches)
}

// This moves the items, where `flatten` would copy them.
fn joined<R: Owned + Copy>(take batches: List<List<R>>) -> List<R> {
  claim identical(result, batches.flat_map(batch => batch))
  claim every item in result {
    any batch in batches {
      any each in batch { identical(item, each) }
    }
  }

  var results = List<R>()
  for batch in take batches { results.append(batch) }
  results
}

// Moves groups to the quick coder, from the busiest. One that doesn't fit is passed over, and so is
// one whose extra bytes would take longer to read than the quick coder saves.
//
// Once the budget is nearly spent, most groups are ruled out by their floors. So the quick coder
// works a wave ahead of the choosing, and only on the groups that may still fit.
fn Job.quicken(
  self,
  edit draft: Draft,
  take floors: List<Size>,
  limit: Int,
  purpose: Purpose,
) -> Stages {
  proved require draft.is_fit_for(purpose)
  claim draft.size <= max(limit, old draft.size)
  claim draft.is_fit_for(purpose) and draft.layout == old draft.layout
  claim if succeeds {
    (old draft).has_index(result.tight) and draft.has_index(result.final)
  }

  // A group only gets a new block if a run uses it, and that's never a tight one.
  claim every group, block in draft.blocks {
    block == (old draft.blocks)[group]
      or (grouping.is_group_used(draft.layout, @runs, group) and block.entry.coder != :tight)
  }

  tight = draft.contents()
  busiest = grouping.busiest_first(draft.layout, @runs)
  var quick_blocks = Map<Size, Block>()
  for rank, group in busiest {
    invariant every each, block in draft.blocks {
      block == (old draft.blocks)[each] or (busiest.has(each) and block.entry.coder != :tight)
    }

    invariant every _, block in quick_blocks { block.is_offer_for(purpose) }

    may_fit = floors[group] <= draft.room_for(group, limit)
    if may_fit and not quick_blocks.has(group) {
      wave = next_wave(draft, limit, floors, busiest[rank..], quick_blocks)
      for i, offer in take @quick_offers(draft, limit, wave, purpose) {
        match take offer {
          :packed(block) => quick_blocks[wave[i]] = block
          :too_large(floor) => floors[wave[i]] = floor
        }
      }
    }

    block = quick_blocks.swap_remove(group) else continue
    if @loads_faster(block.entry, draft.blocks[group].entry, draft.layout.group_size(group)) {
      draft.replace_within(limit, group, block)
    }
  }

  Stages { tight, final: draft.contents() }
}

// These times are floats, where the choice of order and the report use exact ones. Rounding only
// matters if the two are all but equal, and then either coder will do. Exact times could settle
// such a tie the other way, and so change the image that a program has always been packed to.
fn Job.loads_faster(self, offered: Entry, current: Entry, size: Size) -> Bool {
  @machine.load_time(offered, size) < @machine.load_time(current, size)
}

// A wave has at least this many bytes and this many groups, so that it keeps every core busy.
const wave_size = 16 << 20
const wave_groups = 8

// Returns the first of the waiting groups that may fit, and that have no quick block yet.
fn next_wave(
  draft: Draft,
  limit: Int,
  floors: [Size],
  waiting: [Size],
  quick_blocks: Map<Size, Block>,
) -> List<Size> {
  var wave = List<Size>(), size = 0
  for group in waiting {
    if size >= wave_size and wave.size >= wave_groups { break }
    if floors[group] <= draft.room_for(group, limit) and not quick_blocks.has(group) {
      wave.push(group)
      size += draft.layout.group_size(group)
    }
  }

  wave
}

fn Job.quick_offers(self, draft: Draft, limit: Int, wave: [Size], purpose: Purpose) -> List<Offer> {
  claim if succeeds {
    every offer in result {
      if offer is :packed(block) { block.is_offer_for(purpose) }
    }
  }

  batches = cores.map(draft.layout.batches(wave), batch => {
    var scratch = buckets.new()
    batch.map(group => {
      bytes = draft.layout.gather(group, @program)
      blocks.pack_quick(bytes, draft.room_for(group, limit), purpose, edit scratch.value)
    })
  })

  prove every batch in batches {
    every offer in batch {
      if offer is :packed(block) { block.is_offer_for(purpose) }
    }
  }

  joined(batches)
}
