// The versions of the image's format, which differ only in their checksums.
import crc
import xxh

pub table Version | magic: Str {
  first           | "COLDPAK\u{1}"
  second          | "COLDPAK\u{2}"
}

// The version that `pack` writes.
pub const current: Version = :second

// Returns the checksum of a group's unpacked bytes. A new version mustn't use a CRC or a sum for
// this, since those can't tell apart pages that each end with their own.
pub fn Version.group_checksum(self, bytes: [u8]) -> u32 {
  claim result == @group_checksum_of(bytes)

  match self {
    :first => crc.crc32c(0, bytes)
    :second => u32.wrap(xxh.xxh64(bytes))
  }
}

pub spec fn Version.group_checksum_of(self, bytes: [u8]) -> u32 {
  opaque
  match self {
    :first => crc.crc32c_of(0, bytes)
    :second => u32.wrap(xxh.xxh64_spec(bytes, 0))
  }
}

// Returns what the header has for an index with this CRC-32C. It differs between versions, so that
// damage can't turn one into another.
pub fn Version.index_checksum(self, crc32c: u32) -> u32 {
  match self {
    :first => crc32c
    :second => ~crc32c
  }
}
