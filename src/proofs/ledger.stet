part of ledger

spec fn brought_to_dock(books: Ledger, cell: Int, tally: Tally) -> Int {
  if books.is_sea.get(cell) == false { brought_to(cell, tally) } else { 0 }
}

spec fn change_in_dock(books: Ledger, cell: Int) -> Int {
  if books.is_sea.get(cell) == false { books.held[cell] - books.start[cell] } else { 0 }
}

proof fn gain_by_cells(books: Ledger, tally: Tally, count: Int) {
  require count >= 0
  claim range_list(0, count).sum(cell => brought_to_dock(books, cell, tally))
    == (if tally.to < count { brought_to_dock(books, tally.to, tally) } else { 0 })
      + (if tally.from < count and tally.from != tally.to {
        brought_to_dock(books, tally.from, tally)
      } else {
        0
      })

  if count > 0 { gain_by_cells(books, tally, count - 1) }
}
