part of index

// Finds one page without building an Index, which would take far longer than unpacking its group.
// It returns none if the index is damaged or there's no such page.
pub fn look_up(image: Source, page: Size) -> Location? {
  claim never panics
  claim if succeeds and result is some(location) { location.is_inside(image.size()) }
  claim every contents: List<u8> {
    if image.holds(contents) { succeeds or fails io.Error }
  }

  // It only accepts an index that `decode` does, and then it gives the same answer.
  claim every contents: List<u8> {
    if succeeds and result is not none and image.holds(contents) {
      decode(contents, contents.size) succeeds
    }
  }

  claim every contents: List<u8> {
    if succeeds
        and result is some(location)
        and image.holds(contents)
        and decode(contents, contents.size) returns index {
      page < index.layout.places.size and location == index.locate(page)
    }
  }

  header = image.part(0, min(header_size, image.size()))
  version = try version_of(header)
  index_size = size_from_header(header, image.size()) catch _ { return none }
  var input = Window { unread: header_size, end: index_size }
  input.refill(image)
  paging = Paging {
    program_size: try input.varint(),
    page_size: try PageSize.of(try input.varint()),
  }

  // Each page takes a byte of the index, so this keeps a false count from filling the memory.
  if not (page < paging.page_count() <= index_size) { return none }
  survey = try survey_groups(edit input, image, paging.page_count(), page)
  (location, entries) = try scan_entries(edit input, image, version, paging, survey)
  if not input.is_finished()
      or header.le32(header_size - 4) != version.index_checksum(input.checksum) {
    return none
  }

  // What it has read is a valid listing, which `decode` is proved to accept.
  spec listing = Listing { version, paging, groups: survey.groups, entries }
  proof entries_have_one_size(entries)
  proof listing_is_written(listing, header, input)
  prove listing.is_valid() and listing.image_size() == image.size()
  prove every contents: List<u8> {
    if image.holds(contents) {
      input.is_from(header, contents) and listing.is_written_in(contents)
    }
  }

  location
}

// What's kept of the groups' pages. `last_group` has the program's last page, which may be short.
type Survey {
  page_counts: List<u16>,
  last_group: Size,
  wanted: Place,
  groups: ProofOnly<List<List<Size>>>,
}

spec fn Survey.is_of(self, page_count: Int) -> Bool {
  layout.is_partition(@groups, page_count)
    and are_counts_of(@page_counts, @groups)
    and @last_group < @groups.size
    and @groups[@last_group].has(page_count - 1)
    and @wanted.group < @groups.size
}

spec fn are_counts_of(counts: [u16], groups: [List<Int>]) -> Bool {
  counts.size == groups.size
    and every group in 0..groups.size { counts[group] == groups[group].size }
}

// Reads every group's pages, and returns none unless they have each page exactly once.
fn survey_groups(edit input: Window, image: Source, page_count: Size, page: Size) -> Survey? {
  proved require input.end <= image.size() and page < page_count
  claim every contents: List<u8> {
    if image.holds(contents) { succeeds or fails io.Error }
  }

  claim if succeeds and result is some(survey) {
    input.reads_on_from(old input, image)
      and input.taken == old input.taken + groups_bytes(survey.groups)
      and survey.is_of(page_count)
      and layout.is_stored_at(survey.groups, survey.wanted, page)
  }

  group_count = try input.varint()
  if group_count > page_count { return none }

  // `listed` has a bit for each page.
  var listed = List.filled(page_count / 64 + 2, u64(0)), page_counts = List<u16>()
  var wanted: Place? = none, last_group: Size? = none, unlisted = page_count
  spec var groups = List<List<Size>>()
  page_counts.reserve(group_count)
  for group in 0..group_count {
    invariant groups.size == group and are_counts_of(page_counts, groups)
    invariant input.reads_on_from(old input, image)
    invariant input.taken == old input.taken + varint(group_count) + groups.flat_map(group_bytes)
    invariant unlisted == page_count - groups.sum(pages => pages.size)
    invariant every pages in groups {
      layout.is_group(pages) and every each in pages { each < page_count }
    }

    invariant listed.size == page_count / 64 + 2
    invariant every each in 0..page_count {
      if is_listed(listed, each) {
        any pages in groups { pages.has(each) }
      }
    }

    invariant if wanted is some(place) { layout.is_stored_at(groups, place, page) }
    invariant if last_group is some(last) { last < group and groups[last].has(page_count - 1) }

    input.refill(image)
    start = input.at
    (count, first) = try shortest_varint(input.bytes[..input.size], start)
    if not (1 <= count <= min(layout.max_group_pages, unlisted)) { return none }
    run = try list_pages(input.bytes[..input.size], first, count, edit listed)
    if run.next > page_count { return none }
    if run.next == page_count { last_group = group }
    prove input.bytes[start..run.end] == group_bytes(run.pages)
    if wanted is none and bit_is_set(listed, page) {
      wanted = Place { group, slot: try slot_of(page, input.bytes[start..run.end], run.pages) }
    }

    input.move_to(run.end)
    page_counts.push(u16(count))
    unlisted -= count
    spec groups = groups + [run.pages]
  }

  // There are as many pages as there should be, and none is missing, so none is listed twice.
  if unlisted != 0 or not lists_every_page(listed, page_count) { return none }
  proof layout.none_is_repeated(groups, page_count)
  Survey { page_counts, last_group: try last_group, wanted: try wanted, groups: proof_only(groups) }
}

// Returns a page's place among those that a group's record lists.
fn slot_of(page: Size, record: [u8], pages: ProofOnly<List<Size>>) -> Size? {
  proved require layout.is_group(pages) and record == group_bytes(pages)
  claim if result is some(slot) { slot < pages.size and pages[slot] == page }

  var input = cursor.new(record)
  (try (read_pages(edit input) catch _ { none })).find(page)
}

// Reads every group's entry, and returns none unless the groups fill the rest of the image.
fn scan_entries(
  edit input: Window,
  image: Source,
  version: Version,
  paging: Paging,
  survey: Survey,
) -> (Location, ProofOnly<List<Entry>>)? {
  proved require input.end <= image.size() and survey.is_of(paging.page_count())
  claim every contents: List<u8> {
    if image.holds(contents) { succeeds or fails io.Error }
  }

  claim if succeeds and result is some((location, entries)) {
    input.reads_on_from(old input, image)
      and input.taken == old input.taken + entries.flat_map(entry_bytes)
      and entries.size == survey.groups.size
      and are_small_enough(entries, survey.groups, paging)
      and input.end + packed_total(entries) == image.size()
      and location.group.version == version
      and is_location_of(location, survey, entries, paging, input.end)
  }

  proof layout.pages_start_inside(paging, paging.page_count() - 1)
  short_size = paging.size_of(paging.page_count() - 1)
  var offset = input.end, found: Location? = none
  spec var entries = List<Entry>()
  for group, count in survey.page_counts {
    invariant entries.size == group and are_small_enough(entries, survey.groups, paging)
    invariant input.reads_on_from(old input, image)
    invariant input.taken == old input.taken + entries.flat_map(entry_bytes)
    invariant offset == input.end + packed_total(entries) and offset <= image.size()
    invariant if found is some(location) {
      location.group.version == version
        and is_location_of(location, survey, entries, paging, input.end)
    }

    input.refill(image)
    entry = try input.entry()
    last_size = if group == survey.last_group { short_size } else { paging.page_size }
    group_size = (Int(count) - 1) * paging.page_size + last_size
    prove group_size == paging.size_of_group(survey.groups[group]) by {
      pages = survey.groups[group]
      prove (pages[pages.size - 1] == paging.page_count() - 1) == (group == survey.last_group)
      layout.pages_start_inside(paging, pages[pages.size - 1])
    }

    if entry.packed_size > min(group_size, image.size() - offset) { return none }
    if group == survey.wanted.group {
      found = Location {
        group: PackedGroup { version, number: group, offset, entry, unpacked_size: group_size },
        slot: survey.wanted.slot,
        page_size: paging.page_size,
      }
    }

    offset += entry.packed_size
    spec entries = entries + [entry]
  }

  if offset != image.size() { return none }
  (try found, proof_only(entries))
}

spec fn are_small_enough(entries: [Entry], groups: [List<Int>], paging: Paging) -> Bool {
  entries.size <= groups.size and every group in 0..entries.size {
    entries[group].packed_size <= paging.size_of_group(groups[group])
  }
}

spec fn is_location_of(
  location: Location,
  survey: Survey,
  entries: [Entry],
  paging: Paging,
  index_size: Int,
) -> Bool {
  group = location.group.number
  Place { group, slot: location.slot } == survey.wanted
    and group < entries.size <= survey.groups.size
    and location.group.entry == entries[group]
    and location.group.offset == index_size + packed_total(entries[..group])
    and location.group.unpacked_size == paging.size_of_group(survey.groups[group])
    and location.page_size == paging.page_size
}
