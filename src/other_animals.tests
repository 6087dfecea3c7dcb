// An animal that the game knows by name, but that's no food, never turns into a meal.
import ./actions { Order }
import ./playing { reply_to }
import ./reading { eats, ends_day, spots }
import ./sentences { actions_in }
import ./splitting
import ./world { Food }

test "an animal that's no food isn't swapped for one that is" {
  name = each("spinosaurus", "allosaurus", "titanosaurus", "deinosuchus")
  expect reply_to(["1", "eat a {name}"])
    == reply_to(["1", "eat a giganotosaurus"]).replace("giganotosaurus", name)
  expect reply_to(["1", "eat a {name}", "eat a stegasorus", "eat a tricerotops", "diary"])
    .ends_with("Monday: a Stegosaurus and a Triceratops (with a nut inside)")
}

test "an animal that's no food isn't swapped for what's inside it" {
  belly = each("that ate a fish", "with a fish inside")
  expect actions_in("eat a spinosaurus {belly}") == actions_in("eat a spinosaurus")
}

test "asking for what's no food gives no meal, whatever was seen before" {
  wanted = each("the spinosaurus", "allosauruses", "a mammoth", "rocks", "my big bananas")
  link = each(" and", " and I", ",", ". Then I")
  for food in Food.all {
    name = splitting.command_words(wanted).last() else panic("it has a name")
    expect actions_in("I see {food.one}{link} eat {wanted}") == [spots(food), :search_for(name)]
    expect actions_in("eat {wanted}", Order { dish: food }) == [:search_for(name)]
  }
}

test "an animal that's no food gives no meal, however it's described" {
  name = each("spinosaurus", "allosaurus", "megalodon")
  frame = each(
    "a dinosaur _",
    "a dino called _",
    "a dinosaur named _",
    "a _ full of *",
    "a _ stuffed with *",
    "a _ that is eating *",
    "a _ who likes *",
    "a _, which ate *",
    "a _, with * inside",
    "a _ at once that ate *",
  )
  for food in Food.all {
    actions = actions_in("eat {frame.replace("_", name).replace("*", food.many)}")
    expect actions is [:search_for(some(_))]
  }
}

test "asking for a Spinosaurus doesn't feed me whatever else is about" {
  line = each(
    "I see a raptor and eat the Spinosaurus",
    "eat a dinosaur called Spinosaurus",
    "eat a Spinosaurus full of fish",
  )
  expect reply_to(["1", line, "diary"]).ends_with("Monday: nothing")
}

test "an animal that's no food has its own sleep, and leaves me my next meal" {
  expect not ends_day("I eat a spinosaurus that yawned and fell asleep")
  expect actions_in("I see a spinosaurus, eat that fish") == [eats(:fish)]
}
