// The dishes that could have left the first scrap of a fossil.
fn suspects(take remnants: List<Remnant>) -> Set<Food> {
  var evidence = Evidence()
  evidence.add(Fossil { remnants })
  Set.of(evidence.clues[0].map(reading => reading.story.dish))
}

test "a scrap could be a dish's own, or could have come inside something soft" {
  expect suspects([:spiral_shell]) == Set.of([Food.snail, Food.ammonite, Food.frog])
}

test "a scaly carrier is suspected only if its scales are in the same fossil" {
  expect suspects([:lily_seed]) == Set.of([Food.lily])
  expect suspects([:lily_seed, :shiny_scale]) == Set.of([Food.lily, Food.fish, Food.pterosaur])
}

test "there's one clue for each kind of scrap in each fossil" (fossils: List<Fossil>) {
  var evidence = Evidence()
  for fossil in fossils { evidence.add(fossil) }
  expect evidence.clues.size == fossils.sum(fossil => Set.of(fossil.remnants).size)
}
