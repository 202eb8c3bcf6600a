// Answers the requests of one start, from an image that stays open.
import io
import ./cache { Cache }
import ./image
import ./index { Damage, Index }
import ./requests { Request }
import ./source { Changed, Source }
import ./traces { Problem }

pub data Counts { served: Int = 0, groups: Int = 0, unpacked: Int = 0 }

pub type Reply = page(number: Size, bytes: List<u8>) | stats(Counts, kept: Size) | error(Text)

pub fn Reply.bytes(self) -> List<u8> {
  match self {
    :page(number, bytes) => concat(["ok {number} {bytes.size}\n", bytes])
    :stats(Counts { served, groups, unpacked }, kept) =>
      concat(["stats served={served} groups={groups} unpacked={unpacked} kept={kept}\n"])
    :error(message) => concat(["error {message}\n"])
  }
}

// The index is read only once, and has each group's checksum. So a group that's overwritten later
// is found to be damaged, and isn't taken for a part of this program.
pub type Server { packed: Source, contents: Index, cache: Cache<List<u8>>, counts: Counts }
  claim @contents.image_size() == @packed.size()

pub fn Server.new(take packed: Source, cache_limit: Size) -> Server {
  contents = image.read_index(packed)
  Server { cache: Cache.new(contents.layout, cache_limit), packed, contents, counts: Counts {} }
}

// It only fails if the disk does.
pub fn Server.answer(edit self, request: Request) -> Reply {
  page_count = @contents.layout.places.size
  match request {
    :stats => :stats(@counts, @cache.size)
    :unknown => :error(Problem.not_a_page.message(page_count))
    :page(page) if page >= page_count => :error(Problem.past_the_end(page).message(page_count))
    :page(page) => {
      bytes = @serve_page(page) catch e {
        match e {
          Damage(damage) => return :error("{damage}")
          Changed(_) => return :error("{Damage.wrong_size}")
          io.Error(error) => fail error
        }
      }

      :page(page, bytes)
    }
  }
}

fn Server.serve_page(edit self, page: Size) -> List<u8> {
  require page < @contents.layout.places.size

  group = @contents.layout.places[page].group
  if @cache.kept.get(group) is some(kept) {
    bytes = copy @contents.layout.page_in(kept.value, page)
    @cache.mark_served(group, page)
    @counts.served += 1
    return bytes
  }

  // Nothing is dropped or counted until the group has turned out to be sound.
  unpacked = image.read_group(@packed, @contents.locate(page))
  bytes = copy @contents.layout.page_in(unpacked, page)
  @counts.served += 1
  @counts.groups += 1
  @counts.unpacked += unpacked.size
  @cache.mark_served(group, page)
  @cache.keep(group, unpacked.size, unpacked)
  bytes
}
