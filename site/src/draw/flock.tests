import ../marsh/season

test "a host is found from her beak to her tail, and not beside her" {
  var marsh = Marsh(1)
  marsh.run_for(5)
  posture = marsh.warblers[3].flight.posture(marsh.now)
  for distance in [F32(-4), 0, 3] { expect bird_under(marsh, posture.ahead(distance)) == 3 }
  expect bird_under(marsh, posture.at + shading.direction(posture.angle + 1.57) * 3.5) is none
}

test "a host who's leaving can still be found, and the decoy never is" {
  var marsh = Marsh(1)
  marsh.run_for(season.year_seconds * 2 + 0.1)
  leaver = marsh.departures.keys()[0]
  expect bird_under(marsh, marsh.departures[leaver].posture(marsh.now).at) == leaver

  marsh.fly_decoy(shading.vec2(80, 90), 0)
  expect bird_under(marsh, shading.vec2(80, 90)) is none
}
