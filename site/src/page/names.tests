test "no two birds ever have the same name" {
  // That's about three hundred years of them.
  count = 3000
  expect Set.of(
    List.filled_by(count, id => warbler(id)) + List.filled_by(count, id => cuckoo(id))
  ).size == count * 2
}
