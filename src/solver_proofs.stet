// The terms in which the search's steps are proved to miss no answer, and to use all their effort.
part of solver

// The proof that no answer is missed follows any one answer through the search. This says that the
// picks are an answer, and that none of them has been struck out.
spec fn is_live(picks: [Int], links: [List<Link>], open: [OptionSet]) -> Bool {
  fits_links(picks, links) and is_open(picks, open)
}

spec fn fits_links(picks: [Int], links: [List<Link>]) -> Bool {
  picks.size == links.size and every role, own in links {
    every link in own {
      link.other < picks.size and fit(link.fits, picks[role], picks[link.other])
    }
  }
}

spec fn is_open(picks: [Int], open: [OptionSet]) -> Bool {
  picks.size == open.size and every role, options in open { options.holds(picks[role]) }
}

// Returns what `open` was when the trail had `mark` entries.
spec fn undone(open: [OptionSet], trail: [(Int, OptionSet)], mark: Int) -> [OptionSet] {
  if trail.size <= max(mark, 0) { return open }
  (role, options) = trail[trail.size - 1]
  earlier = if 0 <= role < open.size { open.with_item_at(role, options) } else { open }
  undone(earlier, trail[..trail.size - 1], mark)
}

// Says that whatever has changed since `earlier` can be undone.
spec fn Search.leads_back_to(self, earlier: Search) -> Bool {
  earlier.trail.is_prefix_of(@trail) and every mark in 0..=earlier.trail.size {
    undone(@open, @trail, mark) == undone(earlier.open, earlier.trail, mark)
  }
}

// How many more calls of `spend_effort` it takes to cut the search short.
spec fn Search.effort_to_give_up(self) -> Int {
  if @was_cut_short() { 0 } else { @effort_left + 1 }
}
