// Answers the requests of one start, from an image that stays open.
import crc
import io
import ./blocks
import ./cache { Cache }
import ./image
import ./index { Damage, Index }
import ./requests { Request }
import ./source { Changed, Source }
import ./traces { Problem, Trace }

pub data Counts { served: Int = 0, groups: Int = 0, unpacked: Int = 0 }

pub type Reply = page(number: Size, bytes: List<u8>) | stats(Counts, kept: Size) | error(Text)

pub fn Reply.bytes(self) -> List<u8> {
  match self {
    :page(number, bytes) => concat(["ok {number} {bytes.size}\n", bytes])
    :stats(Counts { served, groups, unpacked }, kept) =>
      concat(["stats served={served} groups={groups} unpacked={unpacked} kept={kept}\n"])
    :error(message) => concat(["error {message}\n"])
  }
}

// The index is read only once, and has each group's checksum. So a group that's overwritten later
// is found to be damaged, and isn't taken for a part of this program.
pub type Server {
  pub readonly packed: Source,
  pub readonly contents: Index,
  pub readonly cache: Cache<List<u8>>,
  counts: Counts,
}
  claim @contents.image_size() == @packed.size()

  // Whatever happens to the file, a kept group has the size and the checksum that the index gave.
  claim every group, kept in @cache.kept {
    kept.size == kept.value.size and is_sound(@contents, group, kept.value)
  }

spec fn is_sound(contents: Index, group: Int, bytes: [u8]) -> Bool {
  0 <= group < contents.entries.size
    and bytes.size == contents.layout.paging.size_of_group(contents.layout.groups[group])
    and crc.crc32c_of(0, bytes) == contents.entries[group].checksum
}

// The bytes that are really held are what the cache has counted, and so are within its limit.
pub proof fn stays_within_limit(server: Server) {
  claim server.cache.kept.values().sum(kept => kept.value.size) <= server.cache.limit
}

// Whether each kept group is as an image has it.
pub spec fn Server.is_from(self, whole: [u8]) -> Bool {
  every group, kept in @cache.kept { image.group_in(whole, @contents, group) == kept.value }
}

spec fn Server.has_kept_group_of(self, page: Int) -> Bool {
  @contents.layout.places.get(page) is some(place) and @cache.kept.has(place.group)
}

// Whether it has the same image and the same limit as before.
pub spec fn Server.continues(self, before: Server) -> Bool {
  identical(@packed, before.packed)
    and identical(@contents, before.contents)
    and @cache.limit == before.cache.limit
}

pub fn Server.new(take packed: Source, cache_limit: Size) -> Server {
  claim if succeeds {
    identical(result.packed, packed)
      and result.cache.limit == cache_limit
      and result.cache.kept.is_empty()
  }

  claim every whole: List<u8> {
    if succeeds and packed.holds(whole) and index.decode(whole, whole.size) returns contents {
      result.contents == contents
    }
  }

  contents = image.read_index(packed)
  Server { cache: Cache.new(contents.layout, cache_limit), packed, contents, counts: Counts {} }
}

// Unpacks a trace's groups before any request, and keeps them for good. It passes over one that's
// damaged or that the cache has no room left for, and only fails if the disk does.
pub fn Server.get_ready(edit self, trace: Trace) {
  require @cache.kept.is_empty()

  for group in cache.groups_used(@contents.layout, trace) {
    location = @contents.locate(@contents.layout.groups[group][0])
    if location.group_size > @cache.room() { continue }
    unpacked = image.read_group(@packed, location) catch e {
      match e {
        Damage(_) | Changed(_) => continue
        io.Error(error) => fail error
      }
    }

    @counts.groups += 1
    @counts.unpacked += unpacked.size
    @cache.keep_ready(group, unpacked.size, unpacked)
  }
}

// It only fails if the disk does.
pub fn Server.answer(edit self, request: Request) -> Reply {
  claim @continues(old self)
  claim if fails or result is not :page(..) { identical(self, old self) }

  // A page in a reply is the one that was asked for, as the image has it.
  claim if succeeds and result is :page(number, _) { request == :page(number) }
  claim every whole: List<u8> {
    if succeeds and @packed.holds(whole) and (old self).is_from(whole) {
      @is_from(whole)
        and if result is :page(number, bytes) { image.has_page(whole, @contents, number, bytes) }
    }
  }

  // Even if the file has changed, it's from bytes that match the first index.
  claim if succeeds and result is :page(number, bytes) {
    any unpacked: List<u8> {
      @contents.layout.is_page_in(unpacked, number, bytes)
        and is_sound(@contents, @contents.layout.places[number].group, unpacked)
    }
  }

  // A page whose group is sound doesn't get an error.
  claim every whole: List<u8> {
    if succeeds
        and @packed.holds(whole)
        and request is :page(page)
        and page < @contents.layout.places.size
        and image.group_in(whole, @contents, @contents.layout.places[page].group) is not none {
      result is :page(..)
    }
  }

  // It reads and unpacks at most one group, which is the page's own and isn't kept.
  claim never uses files except [image.read_group]
  claim image.read_group.calls.size <= 1 and blocks.unpack.calls.size <= 1
  claim before image.read_group(_, location) {
    request is :page(page)
      and page < old @contents.layout.places.size
      and location == (old @contents).locate(page)
      and not (old @cache.kept).has(location.group)
  }

  claim if request is :page(page) and (old self).has_kept_group_of(page) {
    blocks.unpack never called
  }

  page_count = @contents.layout.places.size
  match request {
    :stats => :stats(@counts, @cache.size)
    :unknown => :error(Problem.not_a_page.message(page_count))
    :page(page) if page >= page_count => :error(Problem.past_the_end(page).message(page_count))
    :page(page) => {
      bytes = @serve_page(page) catch e {
        match e {
          Damage(damage) => return :error("{damage}")
          Changed(_) => return :error("{Damage.wrong_size}")
          io.Error(error) => fail error
        }
      }

      :page(page, bytes)
    }
  }
}

fn Server.serve_page(edit self, page: Size) -> List<u8> {
  require page < @contents.layout.places.size

  group = @contents.layout.places[page].group
  if @cache.kept.get(group) is some(kept) {
    bytes = copy @contents.layout.page_in(kept.value, page)
    @cache.mark_served(group, page)
    @counts.served += 1
    return bytes
  }

  // Nothing is dropped or counted until the group has turned out to be sound.
  unpacked = image.read_group(@packed, @contents.locate(page))
  prove every whole: List<u8> {
    if @packed.holds(whole) { image.group_in(whole, @contents, group) == unpacked }
  }

  bytes = copy @contents.layout.page_in(unpacked, page)
  @counts.served += 1
  @counts.groups += 1
  @counts.unpacked += unpacked.size
  @cache.mark_served(group, page)
  @cache.keep(group, unpacked.size, unpacked)
  bytes
}
