// The start of a year, when each heir takes her place. succession.stet chooses them.
part of marsh

// What's kept of a host once she has left.
pub data Retired { last_year: Int, mind: Mind }

// No egg has been laid yet this year.
spec fn Marsh.is_spring(self) -> Bool {
  every egg in @commons.ledger.eggs { egg.year < @commons.ledger.year }
}

fn Marsh.start_year(edit self) {
  proved require @is_spring()
  claim identical(@commons.ledger, old @commons.ledger)
  claim @swaps.is_empty()

  // Each nest keeps its host, or stays in her family if she has one.
  claim every nest, host in old @warblers { @has_passed_on(host, nest) }

  for place in 0..@cuckoos.size { @replace_cuckoo(place) }

  @departures.clear()
  residents = @warblers.map(host => host.genes)
  for nest in 0..ledger.nest_count {
    invariant every other, host in old @warblers {
      if other < nest { @has_passed_on(host, other) } else { identical(@warblers[other], host) }
    }

    @settle_nest(nest, residents)
  }

  @chicks.clear()
  @swaps.clear()
}

spec fn Marsh.has_passed_on(self, host: Warbler, nest: NestId) -> Bool {
  next = @warblers[nest]
  (next.id == host.id and next.first_year == host.first_year)
    or succession.may_follow(@birds[next.id].egg, host, @commons.ledger.eggs)
}

fn Marsh.replace_cuckoo(edit self, place: Size) {
  proved require @is_spring()

  heir = succession.next_cuckoo(@cuckoos[place], @warblers, @chicks, edit @commons)
  lineage.enter(edit @birds, none, heir.egg, @commons.ledger)
  @cuckoos[place] = heir.bird
}

fn Marsh.settle_nest(edit self, nest: NestId, residents: [Look]) {
  proved require @is_spring()
  claim @has_passed_on((old @warblers)[nest], nest)

  edit host = @warblers[nest]
  heir =
    succession.next_host(host, residents, edit @commons) else return host.start_year(edit @commons)
  @retired[host.id] = Retired { last_year: @commons.ledger.year - 1, mind: host.mind }
  @departures[host.id] = host.last_flight(@commons.now())
  lineage.enter(edit @birds, nest, heir.egg, @commons.ledger)
  host = heir.bird
}

// Whether the bird whose place an egg's chick could take has gone.
spec fn is_spent(egg: Egg, hosts: [Warbler], cuckoos: [Cuckoo]) -> Bool {
  if egg.mother is :cuckoo(mother) {
    every cuckoo in cuckoos { cuckoo.id != mother }
  } else {
    egg.year < hosts[ledger.nest_of(egg.seat)].first_year
  }
}
