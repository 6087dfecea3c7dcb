fn meal(dish: Food, take swallowed: List<Food> = []) -> Meal {
  Meal { place: :river, helping: dish.one, mouthful: Mouthful { dish, swallowed } }
}

fn remains(take meals: List<Meal>) -> List<Remnant> { digest(:monday, meals).fossil().remnants }

test "soft food leaves nothing" {
  expect remains([meal(:fern), meal(:jellyfish), meal(:frog, [:worm])]).is_empty()
}

test "seeds, scales and shell survive" {
  expect remains([meal(:fig), meal(:fish), meal(:clam)]) == [:fig_seed, :shiny_scale, :clam_shell]
}

test "what the prey had swallowed survives, even when the prey doesn't" {
  expect remains([meal(:pterosaur, [:fish, :snail, :leaf])]) == [:shiny_scale, :spiral_shell]
}

test "two scraps of one kind each remember their own meal" {
  expect digest(:monday, [meal(:fern), meal(:ammonite), meal(:frog, [:snail])]).scraps == [
    Scrap { remnant: :spiral_shell, meal: 1, source: :ammonite },
    Scrap { remnant: :spiral_shell, meal: 2, source: :snail },
  ]
}

test "a fossil doesn't show the order of the meals" (meals: List<Meal>) {
  expect remains(meals) == remains(meals.reversed())
}
