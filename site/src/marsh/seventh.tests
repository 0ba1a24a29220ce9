// The marsh of /?seed=7, whose birds the tests know by name.
import ../page/names
import ../rules/ledger { NestId, Seat }
import ./marsh { Marsh }
import ./season

// The hosts are those of year 4, when the page opens.
pub const cicelys_nest: NestId = 0
pub const pansys_nest: NestId = 5
pub const dills_nest: NestId = 7
pub const flaxs_nest: NestId = 9

// Each is the first seat of that host's nest, where her own egg lies.
pub const pansys_seat: Seat = 20
pub const quinces_seat: Seat = 24
pub const dills_seat: Seat = 28
pub const ericas_seat: Seat = 32
pub const hollys_seat: Seat = 48
pub const thymes_seat: Seat = 68

// It's a little way into the year, with the nests full.
pub fn seventh_marsh(year: Int) -> Marsh {
  var marsh = Marsh.under_way(7)
  marsh.run_for(season.year_seconds * F64(year - 4))
  marsh
}

pub fn name_of(marsh: Marsh, id: Int) -> Text {
  if marsh.birds[id].is_cuckoo() { names.cuckoo(id) } else { names.warbler(id) }
}

pub fn bird_called(marsh: Marsh, wanted: Str) -> Int {
  List.filled_by(marsh.birds.size, id => id).first_where(id => name_of(marsh, id) == wanted)
    else panic("there's no {wanted}")
}

test "each nest and seat here belongs to the bird that it's named for" {
  marsh = seventh_marsh(4)
  nests = [cicelys_nest, pansys_nest, dills_nest, flaxs_nest]
  expect nests.map(nest => name_of(marsh, marsh.warblers[nest].id))
    == ["Cicely", "Pansy", "Dill", "Flax"]

  seats = [pansys_seat, quinces_seat, dills_seat, ericas_seat, hollys_seat, thymes_seat]
  mothers = seats.filter_map(seat => marsh.commons.ledger.egg_at(seat)?.mother.bird())
  expect mothers.map(id => name_of(marsh, id))
    == ["Pansy", "Quince", "Dill", "Erica", "Holly", "Thyme"]
}
