// A host at her nest. This is all that passes between her and the ledger.
import shading { Vec2 }
import ../rules/ledger { Fate }
import ./commons { Commons }
import ./warbler { Warbler }

// Gives a host her turn, which she has on every tick.
pub fn tend(edit host: Warbler, edit commons: Commons, threats: [Vec2]) {
  proved require commons.is_in_step()
  claim ledger.keeps_history(old commons.ledger.eggs, commons.ledger.eggs)

  // She throws out the egg that she has just inspected exactly when her own mind refuses its look,
  // and ends no egg in any other way.
  claim every id, egg in old commons.ledger.eggs {
    is_judged = egg.fate is none
      and old host.errand == :inspecting(egg.seat)
      and not (old host).is_busy(commons.now())
      and not commons.ledger.is_hatching
    is_rejected = is_judged and not host.mind.accepts(egg.pattern.look)
    commons.ledger.eggs[id].fate == (if is_rejected { some(Fate.thrown_out) } else { egg.fate })
  }

  // She leaves the other nests alone, and any egg that she lays is entered as hers.
  claim every seat in 0..ledger.seat_count {
    ledger.nest_of(seat) == host.nest
      or commons.ledger.seats[seat] == (old commons.ledger.seats)[seat]
  }

  claim every id in old commons.ledger.eggs.size..commons.ledger.eggs.size {
    commons.ledger.eggs[id].mother == :warbler(host.id)
  }

  // Only a cuckoo or the decoy can make her more suspicious, and no egg can.
  claim if threats.is_empty() { host.mind.suspicion <= old host.mind.suspicion }

  // Any that she notices does, whatever she's busy with.
  claim if any threat in threats { (old host).notices(threat, commons.now()) } {
    host.mind.suspicion > old host.mind.suspicion or host.mind.suspicion == 100
  }

  if host.keep_watch(commons.ticks, commons.now(), threats) { commons.report(host.nest, :alarmed) }
  if host.is_busy(commons.now()) { return }
  match host.step(commons.glimpse(host.nest), edit commons.rng) {
    some(:lay(seat, pattern)) => commons.lay(seat, :warbler(host.id), pattern)
    some(:reject(seat)) => commons.judge(seat, host.mind)
    some(:drop(at)) => commons.drop_carried(host.nest, at)
    none => {}
  }
}

// Two marshes that a host couldn't tell apart. Their eggs may have any mothers, ids and histories.
spec fn look_alike(a: Commons, b: Commons) -> Bool {
  a.ticks == b.ticks
    and a.rng == b.rng
    and a.ledger.is_hatching == b.ledger.is_hatching
    and every seat in 0..ledger.seat_count { a.ledger.look_at(seat) == b.ledger.look_at(seat) }
}

// In two such marshes, she ends her turn with the same mind, errand and timing, and they still look
// alike. So nothing but looks decides whether she judges an egg, when, or how strictly. Nothing
// calls this, since it's only here to be proved.
pub fn only_looks_matter(
  edit host: Warbler,
  edit here: Commons,
  edit there: Commons,
  threats: [Vec2],
) -> ProofOnly<Bool> {
  proved require here.is_in_step() and there.is_in_step() and look_alike(here, there)
  claim result

  // She's shown the same glimpse in both, and has nothing else to go on.
  prove identical(here.glimpse(host.nest), there.glimpse(host.nest))
  var twin = copy host
  tend(edit host, edit here, threats)
  tend(edit twin, edit there, threats)
  proof_only(identical(host, twin) and look_alike(here, there))
}
