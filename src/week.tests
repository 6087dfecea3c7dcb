test "the animal walks only when its dish lives somewhere else" {
  var week = Week(:beach), rng = random.new(1)
  expect week.eat(Order { dish: :fish }, edit rng).place == :beach
  expect week.eat(Order { dish: :fig }, edit rng).place == :forest
  expect week.visited == [:beach, :forest]
}

test "a week has seven days, and a hungry day leaves no dropping" {
  var week = Week(:forest), rng = random.new(1)
  for night in 0..7 {
    if night is 0 | 6 { _ = week.eat(Order { dish: :fern }, edit rng) }
    week.sleep()
  }

  expect week.today() is none
  expect week.droppings.map(dropping => dropping.day) == [:monday, :sunday]
}

test "a belly holds what the player put there" (seed: u8) {
  var rng = random.new(seed)
  order = Order { dish: :shark, swallowed: [:fish, :lily] }
  expect fill_belly(order, edit rng).swallowed == [:fish, :lily]
}

test "whatever the player asks for, the meal is one that the professor can imagine" (
  order: Order,
  seed: u8,
) {
  var rng = random.new(seed)
  expect world.food_web.mouthfuls.has(fill_belly(order, edit rng))
}
