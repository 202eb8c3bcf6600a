// Answers the requests of one start, from an image that stays open.
part proofs/serving

import io
import ./blocks
import ./cache { Cache }
import ./image
import ./index { Damage, Index }
import ./requests { Request }
import ./source { Changed, Source }
import ./traces { Problem, Trace }

pub data Counts { served: Int = 0, groups: Int = 0, unpacked: Int = 0 }

pub type Reply = page(number: Size, bytes: List<u8>) | stats(Counts, kept: Size) | error(Text)

pub fn Reply.bytes(self) -> List<u8> {
  match self {
    :page(number, bytes) => concat(["ok {number} {bytes.size}\n", bytes])
    :stats(Counts { served, groups, unpacked }, kept) =>
      concat(["stats served={served} groups={groups} unpacked={unpacked} kept={kept}\n"])
    :error(message) => concat(["error {message}\n"])
  }
}

// The index is read only once, and has each group's checksum. So a group that's overwritten later
// is found to be damaged, and isn't taken for a part of this program.
pub type Server {
  pub readonly packed: Source,
  pub readonly contents: Index,
  pub readonly cache: Cache<List<u8>>,
  counts: Counts,
}
  claim @contents.image_size() == @packed.size()

  // Whatever happens to the file, a kept group has the size and the checksum that the index gave.
  claim every group, kept in @cache.kept {
    kept.size == kept.value.size and is_sound(@contents, group, kept.value)
  }

  // In a cache that's smaller than the program, the ready groups leave a quarter of it, and room
  // for any group that it could keep without them.
  claim if @cache.limit < @contents.layout.paging.program_size {
    4 * @cache.ready_size <= 3 * @cache.limit and every pages in @contents.layout.groups {
      size = @contents.layout.paging.size_of_group(pages)
      size > @cache.limit or size <= @cache.limit - @cache.ready_size
    }
  }

spec fn is_sound(contents: Index, group: Int, bytes: [u8]) -> Bool {
  0 <= group < contents.entries.size
    and bytes.size == contents.layout.paging.size_of_group(contents.layout.groups[group])
    and contents.version.group_checksum_of(bytes) == contents.entries[group].checksum
}

// Whether each kept group is as an image has it.
pub spec fn Server.is_from(self, whole: [u8]) -> Bool {
  every group, kept in @cache.kept { image.group_in(whole, @contents, group) == kept.value }
}

spec fn Server.has_kept_group_of(self, page: Int) -> Bool {
  @contents.layout.places.get(page) is some(place) and @cache.kept.has(place.group)
}

pub spec fn Server.is_ready_for(self, page: Int) -> Bool {
  @contents.layout.places.get(page) is some(place) and @cache.is_ready(place.group)
}

// Whether a group is ready, or is damaged, or would give the ready groups more than their share.
spec fn Server.has_settled(self, group: Int, whole: [u8]) -> Bool {
  size = @contents.layout.paging.size_of_group(@contents.layout.groups[group])
  @cache.is_ready(group)
    or image.group_in(whole, @contents, group) is none
    or not cache.may_be_ready(@contents.layout, @cache.limit, @cache.size + size)
}

// Whether it has the same image and the same limit as before.
pub spec fn Server.continues(self, before: Server) -> Bool {
  identical(@packed, before.packed)
    and identical(@contents, before.contents)
    and @cache.limit == before.cache.limit
}

pub fn Server.new(take packed: Source, cache_limit: Size) -> Server {
  claim if succeeds {
    identical(result.packed, packed)
      and result.cache.limit == cache_limit
      and result.cache.kept.is_empty()
  }

  claim every whole: List<u8> {
    if succeeds and packed.holds(whole) and index.decode(whole, whole.size) returns contents {
      result.contents == contents
    }
  }

  contents = image.read_index(packed)
  Server { cache: Cache.new(contents.layout, cache_limit), packed, contents, counts: Counts {} }
}

// Unpacks a trace's groups before any request, and keeps them for good. It passes over one that's
// damaged or that the ready groups' share has no room left for, and only fails if the disk does.
pub fn Server.get_ready(edit self, trace: Trace) {
  require @cache.kept.is_empty()
  claim @continues(old self) and @counts.served == old @counts.served
  claim every whole: List<u8> {
    if @packed.holds(whole) { @is_from(whole) }
  }

  // Each of the trace's pages is ready, unless its group is damaged or wouldn't fit.
  claim every whole: List<u8> {
    if succeeds and @packed.holds(whole) {
      every page in trace {
        if @contents.layout.places.get(page) is some(place) { @has_settled(place.group, whole) }
      }
    }
  }

  // No other group is kept.
  claim every group, _ in @cache.kept { cache.is_needed(@contents.layout, trace, group) }

  groups = cache.groups_used(@contents.layout, trace)
  ready_limit = cache.ready_limit(@contents.layout, @cache.limit)
  for at, group in groups {
    invariant every whole: List<u8> {
      if @packed.holds(whole) {
        every done in groups[..at] { @has_settled(done, whole) }
      }
    }

    @get_group_ready(group, ready_limit)
  }
}

fn Server.get_group_ready(edit self, group: Size, ready_limit: Size) {
  require group < @contents.layout.groups.size, not @cache.kept.has(group)
  proved require ready_limit == cache.ready_limit(@contents.layout, @cache.limit)
  claim @continues(old self) and @counts.served == old @counts.served
  claim @cache.size >= old @cache.size
  claim every other, _ in @cache.kept { other == group or (old @cache.kept).has(other) }
  claim every other: Size {
    if (old self).cache.is_ready(other) { @cache.is_ready(other) }
  }

  claim every whole: List<u8> {
    if @packed.holds(whole) and (old self).is_from(whole) { @is_from(whole) }
  }

  claim every whole: List<u8> {
    if succeeds and @packed.holds(whole) { @has_settled(group, whole) }
  }

  if @contents.layout.group_size(group) > ready_limit - @cache.size { return }
  unpacked = @unpack(group) catch e {
    match e {
      Damage(_) | Changed(_) => return
      io.Error(error) => fail error
    }
  }

  @cache.keep_ready(group, unpacked.size, unpacked)
}

// It only fails if the disk does.
pub fn Server.answer(edit self, request: Request) -> Reply {
  claim @continues(old self)
  claim if fails or result is not :page(..) { identical(self, old self) }

  // A page in a reply is the one that was asked for, as the image has it.
  claim if succeeds and result is :page(number, _) { request == :page(number) }
  claim every whole: List<u8> {
    if succeeds and @packed.holds(whole) and (old self).is_from(whole) {
      @is_from(whole)
        and if result is :page(number, bytes) { image.has_page(whole, @contents, number, bytes) }
    }
  }

  // Even if the file has changed, it's from bytes that match the first index.
  claim if succeeds and result is :page(number, bytes) {
    any unpacked: List<u8> {
      @contents.layout.is_page_in(unpacked, number, bytes)
        and is_sound(@contents, @contents.layout.places[number].group, unpacked)
    }
  }

  // A page whose group is sound doesn't get an error.
  claim every whole: List<u8> {
    if succeeds
        and @packed.holds(whole)
        and request is :page(page)
        and page < @contents.layout.places.size
        and image.group_in(whole, @contents, @contents.layout.places[page].group) is not none {
      result is :page(..)
    }
  }

  // Which error a request gets depends on the image alone.
  claim if request is :unknown {
    succeeds and result == :error(Problem.not_a_page.message(@contents.layout.places.size))
  }

  claim if request is :page(page) and page >= @contents.layout.places.size {
    succeeds and result == :error(Problem.past_the_end(page).message(@contents.layout.places.size))
  }

  claim every whole: List<u8> {
    if succeeds
        and @packed.holds(whole)
        and request is :page(page)
        and @contents.layout.places.get(page) is some(place)
        and result is not :page(..) {
      result == :error(damage_message(:bad_group(place.group)))
    }
  }

  // It reads and unpacks at most one group, which is the page's own and isn't kept.
  claim never uses files except [image.read_group]
  claim image.read_group.calls.size <= 1 and blocks.unpack.calls.size <= 1
  claim before image.read_group(_, group) {
    request is :page(page)
      and page < old @contents.layout.places.size
      and group == (old @contents).locate(page).group
      and not (old @cache.kept).has(group.number)
  }

  claim if request is :page(page) and (old self).has_kept_group_of(page) {
    blocks.unpack never called
  }

  // A ready group stays ready, and its pages are served without reading or unpacking anything.
  claim every group: Size { @cache.is_ready(group) == (old self).cache.is_ready(group) }
  claim if request is :page(page) and (old self).is_ready_for(page) {
    succeeds
      and result is :page(..)
      and image.read_group never called
      and blocks.unpack never called
  }

  page_count = @contents.layout.places.size
  match request {
    :stats => :stats(@counts, @cache.size)
    :unknown => :error(Problem.not_a_page.message(page_count))
    :page(page) if page >= page_count => :error(Problem.past_the_end(page).message(page_count))
    :page(page) => {
      bytes = @serve_page(page) catch e {
        match e {
          Damage(damage) => return :error(damage_message(damage))
          Changed(_) => return :error(damage_message(:wrong_size))
          io.Error(error) => fail error
        }
      }

      :page(page, bytes)
    }
  }
}

fn damage_message(damage: Damage) -> Text { "{damage}" }

fn Server.serve_page(edit self, page: Size) -> List<u8> {
  require page < @contents.layout.places.size

  group = @contents.layout.places[page].group
  if @cache.kept.get(group) is some(kept) {
    bytes = copy @contents.layout.page_in(kept.value, page)
    @cache.mark_served(group, page)
    @counts.served += 1
    return bytes
  }

  // Nothing is dropped or counted until the group has turned out to be sound.
  unpacked = @unpack(group)
  bytes = copy @contents.layout.page_in(unpacked, page)
  @counts.served += 1
  @cache.mark_served(group, page)
  @cache.keep(group, unpacked.size, unpacked)
  bytes
}

// Reads a group from the image, and counts it if it's sound.
fn Server.unpack(edit self, group: Size) -> List<u8> {
  claim if succeeds { is_sound(@contents, group, result) }
  claim every whole: List<u8> {
    if succeeds and @packed.holds(whole) { image.group_in(whole, @contents, group) == result }
  }

  unpacked = image.read_group(@packed, @contents.group(group))
  @counts.groups += 1
  @counts.unpacked += unpacked.size
  unpacked
}
