import ./marks { Brush, layers, most_layers }

test "an egg takes after its mother" (genes: Look, seed: u32) {
  expect Pattern.laid(genes, seed).look.difference(genes) <= 30
}

test "two eggs from one mother have different marks" (genes: Look, seed: u32) {
  expect Pattern.laid(genes, seed).marks() != Pattern.laid(genes, Int(seed) + 1).marks()
}

test "a painted copy of an egg looks exactly like it" (genes: Look, seed: u32) {
  egg = Pattern.laid(genes, seed)
  expect Pattern.painted(genes.hue, genes.depth, egg.marks()).look == egg.look
}

test "every mark that's measured is on the shell, where it can be seen" (genes: Look, seed: u32) {
  expect Pattern.laid(genes, seed).marks().all(mark => marks.is_on_shell(mark.from.vector() * 0.98))
}

test "a laid egg's marks aren't hidden under one another" (genes: Look, seed: u32, brush: Brush) {
  expect layers(Pattern.laid(genes, seed).marks(), brush) <= most_layers
}

test "a lone scrawl neither leaves the shell nor drags the crown after it" {
  bare = Look.of(_ => 0)
  for genes in [
    Look { ..bare, scrawls: 14, crown: 20 },
    Look { ..bare, blotches: 10, scrawls: 10 },
  ] {
    for seed in 0..200 {
      egg = Pattern.laid(genes, seed)
      expect egg.look.difference(genes) <= 30
      expect egg.marks().all(mark => marks.is_on_shell(mark.from.vector() * 0.98))
    }
  }
}
