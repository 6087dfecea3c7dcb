expect shortest([]).is_empty()
expect shortest([[:fig, :shrew]]) == [:fig]
expect shortest([[:fig, :shrew], [:nut, :shrew]]) == [:shrew]

test "the dish that meets the most needs isn't always on the shortest menu" {
  needs: List<List<Food>> = [
    [:fish, :crab],
    [:fish, :crab],
    [:fig, :crab],
    [:fish, :frog],
    [:fish, :frog],
    [:nut, :frog],
  ]
  expect Set.of(shortest(needs)) == Set.of([Food.crab, Food.frog])
}
