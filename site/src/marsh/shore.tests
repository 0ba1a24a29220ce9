import ./marsh { Marsh }

test "each year's row has every host's first egg, and every forgery, under the right nest" {
  var marsh = Marsh(2)
  marsh.run_for(season.year_seconds * 4 + 5)
  eggs = marsh.commons.ledger.eggs
  expect marsh.shore.map(row => row.year) == [1, 2, 3, 4]
  for row in marsh.shore {
    signatures = row.exhibits.filter(exhibit => not exhibit.is_forgery)
    expect signatures.size == ledger.nest_count
    for nest, exhibit in signatures {
      egg = eggs[exhibit.egg]
      expect egg.year == row.year and egg.mother is :warbler(_) and egg.seat == nest * 4
    }

    forgeries = row.exhibits.filter(exhibit => exhibit.is_forgery)
    expect forgeries.size == eggs.count(egg => egg.year == row.year and egg.mother is :cuckoo(_))
    expect row.exhibits.all(exhibit => ledger.nest_of(eggs[exhibit.egg].seat) == exhibit.nest)
  }
}

test "pointing at an egg on the shore finds it, and last year's row is the first" {
  marsh = Marsh.under_way(2)
  expect row_y(marsh.commons.ledger.year - 1, marsh.now) == first_row_y
  for row in marsh.shore {
    for exhibit in row.exhibits {
      expect exhibit_under(marsh.shore, exhibit.at(row_y(row.year, marsh.now)), marsh.now)
        == exhibit
    }
  }

  expect exhibit_under(marsh.shore, vec2(80, 40), marsh.now) is none
}

test "any number of forgeries fit beside a signature" {
  count = each(1, 2, 3, 5, 40)
  for index in 0..count {
    exhibit = forgery(0, 0, index, count)
    expect 0 < exhibit.offset.x - exhibit.size * 0.7 and exhibit.offset.x + exhibit.size * 0.7 < 3.9
    expect exhibit.offset.y.abs() + exhibit.size < row_spacing / 2
  }
}
