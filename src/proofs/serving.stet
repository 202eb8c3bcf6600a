part of serving

// Rules about the server that don't fit a claim on one of its calls. The command runs none of this.

// The bytes that are really held are what the cache has counted, and so are within its limit.
pub proof fn stays_within_limit(server: Server) {
  claim server.cache.kept.values().sum(kept => kept.value.size) <= server.cache.limit
}

// Two servers of one image give the same reply to anything but `stats`, whatever each has ready.
// This is a function because a lemma can't make calls that edit a server. It's only here for its
// claim, and for a test.
pub fn replies_agree(edit first: Server, edit second: Server, request: Request) -> Bool {
  claim every whole: List<u8> {
    if succeeds
        and request != :stats
        and first.contents == second.contents
        and first.packed.holds(whole)
        and second.packed.holds(whole)
        and (old first).is_from(whole)
        and (old second).is_from(whole) {
      result
    }
  }

  first.answer(request) == second.answer(request)
}
