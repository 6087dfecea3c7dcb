import ./actions { Action, Order }
import ./playing { reply_to }
import ./reading { eats, spots }
import ./sentences { actions_in }
import ./world { Food }

test "\"it\" is the food that came before" {
  expect actions_in("find a fish and eat it") == [eats(:fish)]
  expect actions_in("catch a fish and eat it") == [eats(:fish)]
  expect actions_in("look for a fig to eat") == [eats(:fig)]
}

test "what was seen is eaten, on this line or the next, if nothing else is asked for" {
  eating = each("eat", "eat it", "eat it quickly", "eat them all", "eat quickly", "gobble it up")
  for food in Food.all {
    expect actions_in("I see {food.one} and {eating}") == [eats(food)]
    expect actions_in(eating, Order { dish: food }) == [eats(food)]
  }
}

test "a food that was just found can be eaten on the next line, once" {
  expect reply_to(["1", "I find some berries", "eat them", "eat them", "diary"])
    .ends_with("Monday: some berries")
}

// Each has an "_" for an animal, and a "*" for the way that it's then spoken of.
const hunts = [
  "I kill _ and eat *",
  "I see _. Then I gobble * up",
  "I see _ I eat * quickly",
  "I chase _ to eat * for lunch",
  "I catch _ and eat *",
  "I hunt _ to eat *",
  "my raptor kills _ to eat *",
  "_ attacks me so I eat *",
  "_ attacks me, eat * now",
  "I see _ that ate a berry and eat *",
  "I see a fig and _ and eat all of *",
  "I kill _ on the plains and eat * under a tree",
  "I kill _ and eat * on the plains",
  "I kill _ and eat * with ketchup",
  "I kill _ and eat * and a fig",
  "I kill _ and eat * before bed",
  "I kill _ and eat * because I'm hungry",
  "I see _ but I don't eat *",
]

test "every way to speak of an animal that was just seen means what \"it\" does" {
  hunt = hunts[each(0..hunts.size)]
  animals = Food.all.filter(food => not food.is_plant and food is not :egg)
  for name in animals.map(food => "{food.one}") + ["3 frogs", "a Spinosaurus"] {
    line = hunt.replace("_", name)
    for way in ["him", "her", "its meat", "the meat", "his meat", "her meat", "their juicy meat"] {
      expect actions_in(line.replace("*", way)) == actions_in(line.replace("*", "it"))
    }
  }
}

test "an animal from the line before can be spoken of in the same ways" {
  eating = each("eat him", "I eat her", "eat its meat", "eat the meat", "eat up all the meat")
  for food in Food.all.filter(food => not food.is_plant and food is not :egg) {
    seen = Order { dish: food, amount: :counted(2) }
    expect actions_in(eating, seen) == [:eat(seen)]
  }
}

test "\"eat him\" and \"eat its meat\" feed me the animal that I killed" {
  expect reply_to([
    "1",
    "I kill a triceratops and eat him",
    "a raptor attacks me",
    "I eat her",
    "I kill a stegosaurus and eat its meat",
    "I kill a longneck and eat the meat",
    "I see a raptor and eat her eggs",
    "eat meat",
    "diary",
  ])
    .ends_with(
      "Monday: a Triceratops, a raptor (with a lizard and a berry inside), a Stegosaurus (with a "
        + "fern inside), a longneck (with a fig inside), some eggs and a duckbill (with a pine cone inside)"
    )
}

test "what an animal owns isn't the animal, and nor is plain meat" {
  (wanted, action) = each(
    ("her eggs", eats(:egg, :several)),
    ("her 3 big eggs", eats(:egg, :counted(3))),
    ("her nest", Action.search_for("nest")),
    ("her little babies", Action.search_for("babies")),
    ("meat", eats(:duckbill)),
    ("some meat", eats(:duckbill)),
    ("the crocodile meat", eats(:crocodile)),
  )
  for food in Food.all {
    is_the_food_seen = action is :eat(order) and order.dish == food
    expect actions_in("I see {food.one} and eat {wanted}")
      == if is_the_food_seen { [action][..] } else { [spots(food), action][..] }
  }
}

test "with no animal in view, there's no \"him\", and the meat is a duckbill's" {
  opening = each("", "I see a fig and ", "I see an egg to ", "I see a raptor and a fern and ")
  expect actions_in("{opening}eat him").last() == :search_for("him")
  expect actions_in("{opening}eat the meat").last() == eats(:duckbill)
}

test "the meat isn't the animal that eats it, or that has it inside" {
  expect actions_in("my raptor eats the meat") == [eats(:duckbill)]
  expect actions_in("eat a T. rex that ate the meat")
    == [:eat(Order { dish: :tyrannosaur, swallowed: [:duckbill] })]
}
