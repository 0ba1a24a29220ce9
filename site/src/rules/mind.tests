fn colored(hue: Level) -> Look { Look { ..Look.of(_ => 50), hue } }

fn taught(clutch: [Look]) -> Mind {
  var mind = Mind()
  mind.learn(clutch)
  mind
}

test "a host remembers her first clutch, and not her second" {
  var mind = taught([colored(10), colored(20)])
  mind.learn([colored(90)])
  expect mind.memory == colored(15)
}

test "an empty nest teaches her nothing, so she learns from the next" {
  var mind = taught([])
  mind.learn([colored(90)])
  expect mind.memory == colored(90)
}

test "a calm host accepts an egg right at her limit, and none beyond it" {
  mind = taught([colored(10)])
  expect mind.accepts(Look { ..colored(57), ink: 52 })
  expect not mind.accepts(Look { ..colored(57), ink: 53 })
}

test "cuckoos frighten her into rejecting an egg of the very clutch that she learned" {
  var mind = taught([colored(40), colored(60)])
  for _ in 0..3 { mind.see_cuckoo() }
  expect mind.accepts(colored(60))

  mind.see_cuckoo()
  expect not mind.accepts(colored(60))

  for _ in 0..10 { mind.calm_down() }
  expect mind.accepts(colored(60))
}
