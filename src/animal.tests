fn name_in(line: Str) -> Text? { named_in(line).map(chosen => chosen.name) }

test "each animal on the list can be chosen by its number or its name, in a sentence" {
  frame = each("_", "_ please", "number _", "I pick _", "I choose number _!", "I want to be _")
  for at, species in Species.all {
    spelled = ["one", "two", "three", "four", "five", "six"][at]
    for choice in ["{at + 1}", "{spelled}", "{species.title}"] {
      expect name_in(frame.replace("_", choice)) == "{species.title}"
    }
  }
}

test "a slip in a name on the list is still that animal" {
  title = each(Species.all).title
  for at in 1..title.size {
    typed = "{title[..at]}y{title[at + 1..]}"
    if title.size >= 11 { expect name_in(typed) == "{title}" }
  }
}

test "an animal that isn't on the list is never taken for one that is" {
  name = each("Brontosaurus", "Deinonychus", "Allosaurus", "Sinosaurus", "Stegoceras", "Dragon")
  expect name_in(name) == "{name}"
}

test "an answer that refuses an animal on the list, or names another too, is asked again" {
  (first, second) = (each(Species.all).title, each(Species.all).title)
  expect named_in("not {first}") is none and named_in("allosaurus or {first}") is none
  for joint in [" or ", " that eats ", ", not "] {
    if first != second { expect named_in("{first}{joint}{second}") is none }
  }

  expect name_in("{first}, a big dinosaur, {first}!") == "{first}"
}
