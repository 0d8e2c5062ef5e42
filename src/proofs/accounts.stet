part of accounts

spec fn link_gain(books: Ledger, link: Int) -> Int {
  if books.tallies.get(link) is some(tally) { books.gain(tally) } else { 0 }
}

spec fn opening_gain(opening: Opening, books: Ledger) -> Int {
  opening.links.sum(link => link_gain(books, link))
}

// A link's gain, once for each time that it's listed.
spec fn listed_gain(listed: [Size], books: Ledger, link: Int) -> Int {
  listed.sum(each => if each == link { link_gain(books, link) } else { 0 })
}

proof fn opening_gain_is_net(opening: Opening, books: Ledger, basin: Basin, links: [Link]) {
  require books.is_for(basin.cells, links), network.all_enter_dock(links, basin)
  require every i in opening.links {
    i < links.size and opening.is_to_sea == touches_sea(basin, links[i])
  }

  claim opening_gain(opening, books)
    == if opening.is_to_sea {
      opening.links.sum(link => tallied(books, link, true))
        - opening.links.sum(link => tallied(books, link, false))
    } else {
      0
    }
}

proof fn listed_once(books: Ledger, link: Int, count: Int) {
  require count >= 0
  claim range_list(0, count).sum(each => if link == each { link_gain(books, each) } else { 0 })
    == if 0 <= link < count { link_gain(books, link) } else { 0 }

  if count > 0 { listed_once(books, link, count - 1) }
}

proof fn gain_by_links(listed: [Size], books: Ledger, count: Int) {
  require count >= 0, every link in listed { link < count }
  claim listed.sum(link => link_gain(books, link))
    == range_list(0, count).sum(link => listed_gain(listed, books, link))

  prove every link in listed {
    link_gain(books, link)
      == range_list(0, count).sum(each => if link == each { link_gain(books, each) } else { 0 })
  } by {
    listed_once(books, link, count)
  }

  sum_by_rows_or_columns(
    listed,
    range_list(0, count),
    (link, each) => if link == each { link_gain(books, each) } else { 0 },
    link => link_gain(books, link),
    link => listed_gain(listed, books, link),
  )
}

proof fn gain_by_openings(openings: [Opening], books: Ledger, link: Int) {
  claim openings.sum(opening => listed_gain(opening.links, books, link))
    == listings(openings, link) * link_gain(books, link)

  if openings.last() is some(opening) {
    gain_by_openings(openings[..openings.size - 1], books, link)
  }
}
