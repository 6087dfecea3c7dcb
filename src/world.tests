test "every kind of remnant belongs to some food" {
  remnant = each(Remnant.all)
  expect Food.all.any(food => food.remnant == remnant)
}

// The proofs take the table of hard parts as given, so it's written out again here.
test "just the foods with seeds, scales or shell have a hard part" {
  having = each(
    ("seed", "berry fig cone lily"),
    (
      "scale",
      "fish shark lizard crocodile duckbill triceratops longneck stegosaurus ankylosaurus raptor tyrannosaur",
    ),
    ("shell", "nut egg beetle snail clam crab ammonite turtle"),
    ("nothing", "fern leaf flower mushroom seaweed worm jellyfish squid frog shrew bird pterosaur"),
  )
  foods = Food.all.filter(food => (food.remnant?.noun else "nothing").ends_with(having.0))
  expect foods.map(food => food.name).join(" ") == having.1
}

test "every place has something soft and something hard to eat" {
  place = each(Place.all)
  expect Food.all.any(food => place.offers(food) and food.remnant is none)
  expect Food.all.any(food => place.offers(food) and food.remnant is not none)
}

test "mouthfuls follow the food web, however deep it goes" {
  expect food_web.mouthfuls.has(Mouthful { dish: :fish })
  expect food_web.mouthfuls.has(Mouthful { dish: :shark, swallowed: [:squid, :crab, :clam] })
  expect not food_web.mouthfuls.has(Mouthful { dish: :snail, swallowed: [:shark] })
  expect food_web.mouthfuls.is_sorted_by(mouthful => mouthful.swallowed.size)
}
