test "every kind of remnant belongs to some food" {
  remnant = each(Remnant.all)
  expect Food.all.any(food => food.remnant == remnant)
}

test "every place has something soft and something hard to eat" {
  place = each(Place.all)
  expect Food.all.any(food => place.offers(food) and food.remnant is none)
  expect Food.all.any(food => place.offers(food) and food.remnant is not none)
}

test "mouthfuls follow the food web, however deep it goes" {
  expect food_web.mouthfuls.has(Mouthful { dish: :fish })
  expect food_web.mouthfuls.has(Mouthful { dish: :shark, swallowed: [:squid, :crab, :clam] })
  expect not food_web.mouthfuls.has(Mouthful { dish: :snail, swallowed: [:shark] })
  expect food_web.mouthfuls.is_sorted_by(mouthful => mouthful.swallowed.size)
}
