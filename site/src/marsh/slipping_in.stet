// The viewer slips a painted egg into a nest.
part of marsh

// Puts a painted egg in a nest, and returns its id. If the nest is full, the viewer takes an egg as
// a cuckoo would, and would rather not take an earlier painting.
pub fn Marsh.slip_in(edit self, nest: NestId, pattern: Pattern) -> Size? {
  claim (result is not none) == (old self).are_nests_open()
  claim if result is some(id) {
    egg = @commons.ledger.eggs[id]
    egg.mother == :viewer and egg.pattern == pattern and ledger.nest_of(egg.seat) == nest
  }

  // It's the only new egg, and the only seat that changes is the one that it goes in.
  claim @commons.ledger.eggs.size
    == old @commons.ledger.eggs.size + (if result is none { 0 } else { 1 })
  claim every other, held in @commons.ledger.seats {
    held == (old @commons.ledger.seats)[other] or (held is not none and held == result)
  }

  claim ledger.ends_only_as(:taken, old @commons.ledger.eggs, @commons.ledger.eggs)
  claim every other, host in old @warblers { @warblers[other].mind == host.mind }

  if not @are_nests_open() { return none }
  seats = ledger.seats_in(nest)
  seat = @commons.empty_seat(nest)
    else seats.first_where(other => @commons.ledger.egg_at(other)?.mother != Mother.viewer)
    else seats[0]
  @commons.lay(seat, :viewer, pattern)
  @warblers[nest].disturb()
  @commons.ledger.seats[seat]
}
