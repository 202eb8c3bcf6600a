// How large an image or a cache may be.
import settings

// A size in bytes, such as 30MiB.
pub data ByteSize { bytes: Size }

pub ByteSize is Shown {
  fn text(self) -> Text { "{@bytes}" }
}

pub ByteSize is FromText {
  misfit = "has to be a size, such as 30MiB"

  fn read(text: Str) -> ByteSize? {
    ByteSize { bytes: try Size.of(try settings.SizeBase.decimal.parse_size(text)) }
  }
}

// A size in bytes, such as 30MiB, or a percentage of the size with no quick groups, such as 105%.
pub type Budget = bytes(Size) | percent(u32)

pub Budget is Shown {
  fn text(self) -> Text {
    match self {
      :bytes(size) => "{size}"
      :percent(percent) => "{percent}%"
    }
  }
}

pub Budget is FromText {
  misfit = "has to be a size, such as 30MiB, or a whole percentage, such as 105%"

  fn read(text: Str) -> Budget? {
    if text.strip_suffix("%") is some(digits) {
      return :percent(try u32.of(try digits.parse_digits(10)))
    }

    :bytes((try ByteSize.read(text)).bytes)
  }
}

// Whether an image may have `size` bytes, if it has `tight_size` with no quick groups.
pub spec fn Budget.allows(self, size: Int, tight_size: Int) -> Bool {
  match self {
    :bytes(most) => size <= most
    :percent(percent) => 100 * size <= percent * tight_size
  }
}

// Returns the most bytes that such an image may have.
pub fn Budget.limit(self, tight_size: Size) -> Int {
  claim @allows(result, tight_size) and not @allows(result + 1, tight_size)

  match self {
    :bytes(size) => size
    :percent(percent) =>
      tight_size.mul_div(percent, 100, :down) else panic("an image fits in memory")
  }
}
