test "no two birds ever have the same name" {
  // That's about three hundred years of them.
  count = 3000
  expect Set.of(
    List.filled_by(count, id => warbler(id)) + List.filled_by(count, id => cuckoo(id))
  ).size == count * 2
}

expect [cuckoo(0), cuckoo(22), cuckoo(23), cuckoo(23 * 48)]
  == ["Circe", "Nyx", "Circe II", "Circe XLIX"]
