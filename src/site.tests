import ./world { Mouthful }

fn dropping(day: Day, dish: Food, take swallowed: List<Food> = []) -> Dropping {
  meal = Meal { place: world.home(dish), helping: dish.one, mouthful: Mouthful { dish, swallowed } }
  digestion.digest(day, [meal])
}

fn site_of(droppings: [Dropping], seed: u8 = 1) -> Site {
  var rng = random.new(seed)
  Site(droppings, edit rng)
}

test "the first find is never an empty one, if there's a choice" (seed: u8) {
  var site =
    site_of([dropping(:monday, :fern), dropping(:tuesday, :fig), dropping(:friday, :worm)], seed)
  expect site.dig(none) and site.dug[0].day == :tuesday
}

test "each dropping can be dug up once" {
  var site = site_of([dropping(:monday, :fig), dropping(:friday, :fish)])
  expect site.dig(:friday) and site.professor.theory.menu == [:fish]
  expect not site.dig(each(Day.friday, Day.sunday))
  expect site.dig(none)
  expect not site.dig(none)
}

test "a scrap traces back through the prey that carried it" {
  var site = site_of([dropping(:monday, :frog, [:snail])])
  expect site.origin(Label { fossil: 0, scrap: 0 }) is none
  _ = site.dig(none)
  expect site.origin(Label { fossil: 0, scrap: 0 }) is some(origin)
    and origin.meal.mouthful.dish == :frog
    and origin.source == :snail
}
