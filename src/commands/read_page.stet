// `read` writes one page of an image.
import io
import ../image
import ../index
import ../source
import ../traces { Problem }
import ./outputs { Output, is_safe_from }
import ./refusal { Refusal }

pub fn run(path: Path, page: Size, out: Output) {
  // All that it writes is the page, as the image in that file has it.
  claim never uses files except [files.read, write_page]
  claim never uses Stdout except [write_page]
  claim image.read_page.calls.size <= 1 and write_page.calls.size <= 1
  claim before write_page(_, bytes) {
    every whole: List<u8> {
      if io.holds(path.display(), whole) and index.decode(whole, whole.size) returns contents {
        image.has_page(whole, contents, page, bytes)
      }
    }
  }

  claim before write_page(to, _) { is_safe_from(path, to) }

  outputs.refuse_to_overwrite([path], [out])
  bytes = image.read_page(source.open(path), page) catch image.NoSuchPage(e) {
    fail Refusal { message: Problem.past_the_end(page).message(e.page_count) }
  }

  write_page(out, bytes)
}

fn write_page(out: Output, bytes: [u8]) { out.write(add => add(bytes)) }
