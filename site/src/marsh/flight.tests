import shading { vec2 }

const start = Posture { at: vec2(10, 10), angle: 2 }

test "a bird leaves one perch, flies, and lands on the next" {
  var flight = Flight.still(start)
  flight.head_for(Posture { at: vec2(40, 50), angle: 0 }, 10, 100)
  expect (flight.ends - 105.3).abs() < 0.001
  expect flight.posture(100) == start
  expect flight.posture(103).lift == 1
  expect flight.posture(200).at == vec2(40, 50) and flight.posture(200).lift == 0
}

test "a bird that changes her mind doesn't jump" {
  var flight = Flight.still(start)
  flight.head_for(Posture { at: vec2(40, 50), angle: 0 }, 10, 0)
  before = flight.posture(2)
  flight.head_for(start, 10, 2)
  expect flight.posture(2) == before
}

expect (turn(6, 0.2, 1) - 6.483).abs() < 0.001
