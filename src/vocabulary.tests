expect split("  Don't eat 1,000 T. rexes!") == ["dont", "eat", "1000", "rexes", ","]
expect split("\u{1b}[2Jcrème\tbrûlée") == ["2jcrème", "brûlée"]

expect words_in("fig figs leaves")
  == [:food(:fig, :one), :food(:fig, :several), :food(:leaf, :several)]

expect words_in("0 1 12") == [:negation, :amount(:one), :amount(:counted(12))]
expect words_in("99999999999999999999") == [:amount(:heaps)]
expect words_in("pancakes") == [:modern_food("pancakes")]

test "a long name may be misspelled, but a short one may not" {
  expect words_in("tricerotops") == [:food(:triceratops, :one)]
  expect words_in("stegasorus") == [:food(:stegosaurus, :one)]
  expect words_in("wish") == [:unknown("wish")]
}

test "the game understands every name that it prints" {
  food = each(Food.all)
  expect words_in(each(food.one, food.many)).last() is some(:food(named, _)) and named == food
  place = each(Place.all)
  expect words_in(place.title).last() == :place(place)
}

test "no word means two things" { expect foods.all((name, _) => not others.has(name)) }
