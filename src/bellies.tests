import ./actions { Action, Order }
import ./digestion { Meal }
import ./playing { reply_to }
import ./reading { eats }
import ./scenery
import ./sentences { actions_in }
import ./world { Food }

test "the player can say what the prey had swallowed" {
  nested = Action.eat(Order { dish: :shark, swallowed: [:fish, :snail] })
  expect actions_in("eat a shark that ate a fish that ate a snail") == [nested]
  expect actions_in("a shark that ate a fish full of snails") == [nested]
  expect actions_in("eat a fig and then eat that crab") == [eats(:fig), eats(:crab)]
}

const closings = [
  "inside",
  "inside it",
  "inside of them",
  "in it",
  "in its tummy",
  "in its belly",
  "in it's stomach",
  "in their big bellies",
  "inside her tummy",
]

test "\"with ... inside\" means just what \"that ate ...\" means" {
  closing = closings[each(0..closings.size)]
  frame = each(
    "eat _",
    "_",
    "I see _",
    "find _ and eat it",
    "eat _ at the beach",
    "eat figs with _ and a nut",
    "_ chases me",
    "eat _ before bed",
    "don't eat _",
  )
  for dish in Food.all {
    for prey in [
      "a snail",
      "3 big eggs",
      "leaves",
      "a rock",
      "no worms",
      "a fish that ate a worm",
    ] {
      expect actions_in(frame.replace("_", "{dish.one} with {prey} {closing}"))
        == actions_in(frame.replace("_", "{dish.one} that ate {prey}"))
    }
  }
}

test "every meal in the diary reads back as that one meal" {
  for mouthful in world.food_web.mouthfuls {
    meal = Meal { place: :river, helping: mouthful.dish.one, mouthful }
    expect actions_in("I eat {scenery.summary(meal)}")
      == [:eat(Order { dish: mouthful.dish, swallowed: mouthful.swallowed })]
  }
}

test "a comma doesn't make a second meal of what's inside" {
  expect actions_in("eat a fish, {each("with a snail inside", "which ate a snail")}")
    == [:eat(Order { dish: :fish, swallowed: [:snail] })]
}

test "a meal \"with\" something inside is one meal" {
  expect reply_to([
    "3",
    "I eat a fish with a snail inside",
    "eat a turtle with a clam in it",
    "eat a frog with a beetle in its tummy",
    "eat a fish with figs",
    "diary",
  ])
    .ends_with(
      "Monday: a fish (with a snail inside), a turtle (with a clam inside), a frog (with a beetle and a mushroom inside), a fish (with a worm inside) and some figs"
    )
}

test "any other \"with\" is a second meal" {
  ending = each(
    "",
    " inside the big nest",
    " in its nest",
    " in my tummy",
    " and go inside",
    " while I hide inside",
    " and put salt in it",
  )
  expect actions_in("eat a fish with figs{ending}") == [eats(:fish), eats(:fig, :several)]
  expect actions_in("eat figs with a fish that has a snail inside")
    == [eats(:fig, :several), :eat(Order { dish: :fish, swallowed: [:snail] })]
  expect actions_in("I find the nest with eggs in it and eat them") == [eats(:egg, :several)]
}

test "a plain \"with\" adds one meal to any other, and leaves that as it was" {
  for mouthful in world.food_web.mouthfuls {
    said = mouthful.foods().map(food => "{food.one}").join(" that ate ")
    written = scenery.summary(Meal { place: :river, helping: mouthful.dish.one, mouthful })
    for meal in [said, written] {
      for side in ["figs", "a leaf", "a frog that ate a worm", "a fish stuffed with snails"] {
        expect actions_in("eat {meal} with {side}")
          == actions_in("eat {meal}") + actions_in("eat {side}")
      }
    }
  }
}

test "a side dish isn't lost in the belly of the dish before" {
  expect reply_to(["1", "eat a fish that ate a snail with figs"])
    == reply_to(["1", "eat a fish that ate a snail and figs"])
}
