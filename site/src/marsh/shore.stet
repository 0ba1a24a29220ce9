// The rows along the shore, one for each year. Under every nest is its host's signature, and
// beside that are the forgeries that ended up in her care.
import shading { Vec2, smoothstep, vec2 }
import ../rules/ledger { Ledger, NestId }
import ./land
import ./season
import ./warbler { Warbler }

pub const first_row_y: F32 = 79.2
pub const row_spacing: F32 = 7.1
const egg_size: F32 = 2.3

// One egg on show. `offset` is from the middle of its row, under its nest.
pub data Exhibit { egg: Size, nest: NestId, is_forgery: Bool, offset: Vec2, size: F32 }

pub data Row { year: Int, exhibits: List<Exhibit> }

pub fn Row.of(book: Ledger, hosts: [Warbler]) -> Row {
  var exhibits = List<Exhibit>()
  for host in hosts {
    forgeries = book.forgeries_in(host.nest, book.year)
    if book.signature_of(host.id, book.year) is some(egg) {
      offset = vec2(if forgeries.is_empty() { 0 } else { -1.85 }, 0)
      exhibits.push(Exhibit { egg, nest: host.nest, is_forgery: false, offset, size: egg_size })
    }

    for k, egg in forgeries { exhibits.push(forgery(egg, host.nest, k, forgeries.size)) }
  }

  Row { year: book.year, exhibits }
}

// However many forgeries a nest had, they shrink to share one egg's place.
fn forgery(egg: Size, nest: NestId, index: Size, count: Size) -> Exhibit {
  columns = if count <= 2 { 1 } else { F32(count).sqrt().ceil().to_int_clamped(1, 1000) }
  rows = count.ceil_div(columns)
  cell = vec2(3.7 / F32(columns), 6.2 / F32(rows))
  place = vec2(F32(index % columns) + 0.5, F32(index / columns) + 0.5)
  size = min(egg_size, min(cell.x / 1.6, cell.y / 2.05))
  Exhibit { egg, nest, is_forgery: true, offset: vec2(0, -3.1) + place * cell, size }
}

// The newest row is nearest to the water. Each spring it washes up, and the others slide down.
pub fn row_y(year: Int, now: F64) -> F32 {
  settled = smoothstep(0, 2.5, F32(season.clock(now)))
  first_row_y + (F32(season.year(now) - year - 2) + settled) * row_spacing
}

pub fn Exhibit.at(self, row_y: F32) -> Vec2 { vec2(land.column(@nest), row_y) + @offset }

// The rows that reach between two values of y. Only those are looked at, however long the shore.
pub fn between(rows: [Row], top: F32, bottom: F32, now: F64) -> [Row] {
  first = rows.partition_point(row => row_y(row.year, now) - row_spacing / 2 > bottom)
  last = rows.partition_point(row => row_y(row.year, now) + row_spacing / 2 > top)
  rows[first..max(first, last)]
}

pub fn exhibit_under(rows: [Row], at: Vec2, now: F64) -> Exhibit? {
  row = try between(rows, at.y, at.y, now).first()
  y = row_y(row.year, now)
  nearest = try row.exhibits.min_by(exhibit => (exhibit.at(y) - at).length())
  if (nearest.at(y) - at).length() < nearest.size * 1.3 { nearest } else { none }
}
