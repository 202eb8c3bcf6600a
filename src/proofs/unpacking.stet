part of unpacking

// That unpacking an image in memory gives its pages.

// Each page that it gives is the one that the image has.
pub proof fn pages_are_right(unpacked: Unpacked, whole: [u8], contents: Index, page: Size) {
  require unpacked.is_from(whole, contents), page < unpacked.layout.places.size
  claim image.has_page(whole, contents, page, unpacked.page(page))
}
