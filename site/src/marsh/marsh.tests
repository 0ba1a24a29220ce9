import ../rules/look
import ./season { Season }

test "by the end of laying, each warbler has four eggs of her own, and has learned them" (
  seed: u8,
) {
  var marsh = Marsh(seed)
  marsh.run_for(Season.laying.ends)
  for nest, warbler in marsh.warblers {
    for seat in ledger.seats_in(nest) {
      expect marsh.commons.ledger.egg_at(seat)?.mother == ledger.Mother.warbler(warbler.id)
    }

    expect warbler.mind.memory == look.average(marsh.commons.looks_in(nest))
    expect warbler.mind.oddness(warbler.genes) < 60
  }
}

test "the screen's rate makes no difference to what happens" {
  var smooth = Marsh(5), jerky = Marsh(5)
  for _ in 0..1920 { smooth.run_for(1.0 / 64.0) }
  for _ in 0..120 { jerky.run_for(0.25) }
  expect smooth.commons.ledger.eggs == jerky.commons.ledger.eggs
}
