import ./splitting { words_in }

expect words_in("fig figs leaves")
  == [:food(:fig, :one), :food(:fig, :several), :food(:leaf, :several)]

expect words_in("0 1 12") == [:negation, :amount(:one), :amount(:counted(12))]
expect words_in("99999999999999999999") == [:amount(:heaps)]
expect words_in("pancakes") == [:modern_food("pancakes")]

test "the game understands every name that it prints" {
  food = each(Food.all)
  expect words_in(each(food.one, food.many)).last() is some(:food(named, _)) and named == food
  place = each(Place.all)
  expect words_in(place.title).last() == :place(place)
}

test "no word means two things" { expect foods.all((name, _) => not others.has(name)) }

test "none of the other animals is a food, in the singular or the plural" {
  for name in other_animals.words() {
    for typed in ["{name}", "{name}s", "{name}es"] { expect words_in(typed) == [:unknown(typed)] }
  }
}
