import ./actions { Order }
import ./playing { reply_to }
import ./reading { eats, spots }
import ./sentences { actions_in }
import ./world { Food }

const animal_deeds = [
  "chases me",
  "bit me",
  "tries to eat me",
  "wants to eat me",
  "want to catch me",
  "is hungry",
  "roars",
  "swam past",
  "suddenly jumps out",
  "doesn't move",
  "with big teeth chases me",
  "chases me and tries to eat me",
  "jumps out and bit me",
  "is eating",
]

test "an animal that's doing something is only seen" {
  deed = animal_deeds[each(0..animal_deeds.size)]
  for food in Food.all.filter(food => not food.is_plant) {
    for name in ["{food.one}", "the big {food.many}", "3 {food.many}"] {
      seen = actions_in("I see {name}")
      expect actions_in("{name} {deed}") == seen
      expect actions_in("suddenly {name} {deed}") == seen
      expect actions_in("{name} {deed}", Order { dish: :fig }) == seen
      for link in [" and", ".", " when", " before", " while"] {
        expect actions_in("I eat a nut{link} {name} {deed}") == [eats(:nut)] + seen
      }

      for link in [" and I", " so I", ","] {
        expect actions_in("{name} {deed}{link} eat it") == actions_in("eat {name}")
      }
    }
  }
}

test "an animal that comes after me isn't eaten until I say so" {
  expect reply_to(["1", "a crocodile chases me"]) == reply_to(["1", "I see a crocodile"])
  expect reply_to(["1", "a t rex tries to eat me"]) == reply_to(["1", "I see a t rex"])
  expect reply_to(["1", "a raptor bites me"]) == reply_to(["1", "I see a raptor"])
  expect reply_to([
    "1",
    "a crocodile chases me",
    "a raptor bites me",
    "eat it",
    "a fish and 2 frogs",
    "diary",
  ])
    .ends_with(
      "Monday: a raptor, a fish (with a snail and a leaf inside) and 2 frogs (with a beetle inside)"
    )
}

test "animals that act together are all only seen" {
  expect actions_in("a frog, a crocodile and a raptor chase me")
    == [spots(:frog), spots(:crocodile), spots(:raptor)]
  expect actions_in("eat a fig and a frog and a raptor chases me")
    == [eats(:fig), eats(:frog), spots(:raptor)]
}

test "an animal that leaves is only seen" {
  for food in Food.all.filter(food => not food.is_plant) {
    expect actions_in("{food.one} leaves") == actions_in("I see {food.one}")
    expect actions_in("I eat a nut and {food.one} leaves") == [eats(:nut), spots(food)]
    expect actions_in("I see {food.one} and it leaves") == [spots(food)]
    expect actions_in("{food.one} and leaves") == [eats(food), eats(:leaf, :several)]
  }
}

test "what another animal eats isn't my meal" {
  deed = each("eats", "ate", "is eating", "wants to eat", "comes and catches", "dives, then eats")
  expect actions_in("a crocodile {deed} a fish") == [spots(:crocodile), spots(:fish)]
  expect actions_in("a spinosaurus {deed} a fish") == [spots(:fish)]
  expect actions_in("I see a crocodile eating a fish") == [spots(:crocodile), spots(:fish)]
  expect actions_in("I see a crocodile and it eats a fish") == [spots(:crocodile), spots(:fish)]
}

test "being eaten isn't eating" {
  line =
    each("it tries to eat me", "it tries to bite", "it bit me", "a spinosaurus wants to eat me")
  expect actions_in(line, Order { dish: :raptor }).is_empty()
}

test "an animal that I eat may be doing something" {
  line = each(
    "I eat a fish swimming by",
    "I eat the fish that chases me",
    "I see a fish swimming and eat it",
    "catch me a fish",
    "it is time to eat a fish",
  )
  expect actions_in(line) == [eats(:fish)]
}

test "I can tell my own story by my animal's name" {
  expect reply_to(["1", "the T. rex eats a fig"]) == reply_to(["1", "eat a fig"])
  expect reply_to(["1", "the t-rex eats a fish"]) == reply_to(["1", "eat a fish"])
  expect reply_to(["3", "the spinosaurus eats a fish"]) == reply_to(["3", "eat a fish"])
  expect reply_to(["2", "the T. rex eats a fig", "diary"]).ends_with("Monday: nothing")
  expect reply_to(["1", each("a T. rex eats a fig", "the T. rex roars"), "diary"])
    .ends_with("Monday: nothing")
}
