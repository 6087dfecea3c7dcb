// However a name is written, the game goes just as it does for the name that the game prints.
import ./playing { transcript }
import ./splitting { words_in }
import ./vocabulary { foods }
import ./world { Food }

// Each has an "_" for a name, in the singular.
const frames = [
  "eat a _",
  "eat 2 _ and a fig",
  "_",
  "eat a fig and _",
  "eat a _ that ate a duckbill",
  "eat a _ with a duckbill inside",
  "eat a fish that ate a _",
  "eat _ eggs",
  "the _ eats a fish",
  "my _ eats a fish",
  "_ eats a fish",
  "a _ eats a fish",
  "a _ chases me",
  "I eat a nut. _ roars",
  "I go to the forest. _ eats a fish",
  "I see a _ and eat it before bed",
]

// Each sentence is tried by a T. rex and by a Triceratops, and the whole week is played out.
fn expect_same_games(typed: Str, printed: Str) {
  for player in ["1", "2"] {
    for frame in frames {
      expect transcript([player, frame.replace("_", typed), "skip", "challenge {typed}"])
        == transcript([player, frame.replace("_", printed), "skip", "challenge {printed}"])
    }
  }
}

test "a T. rex is a T. rex, whatever follows its T" {
  typed = each("t-rex", "T rex", "T.Rex", "T.  rex", "T - REX", "t.-rex", "T–rex", "trex", "Rex")
  expect_same_games(typed, "T. rex")
  expect transcript([typed]) == transcript(["1"])
}

// Each is beside the name that the game prints for it, or that it has in one word.
const two_word_names = [
  ("Tyrannosaurus rex", "T. rex"),
  ("tyranosaurus Rex", "T. rex"),
  ("tyrannosaurus-rex", "T. rex"),
  ("Tyrannosaurus T. rex", "T. rex"),
  ("Tyrannosaurus rex dinosaur", "T. rex"),
  ("dinosaur T. rex", "T. rex"),
  ("Stegosaurus dinosaur", "Stegosaurus"),
  ("Tri-ceratops", "Triceratops"),
  ("Triceratops rex", "Triceratops"),
  ("veloci raptor", "raptor"),
  ("long-neck", "longneck"),
  ("duck bill", "duckbill"),
  ("duckbill dinosaur", "duckbill"),
  ("crocodile meat", "crocodile"),
  ("jelly fish", "jellyfish"),
  ("shell fish", "clam"),
  ("gar fish", "fish"),
  ("toad stool", "mushroom"),
  ("sea weed", "seaweed"),
  ("lily seed", "water lily"),
  ("Spinosaurus dinosaur", "Spinosaurus"),
  ("Indominus rex", "Indominus"),
  ("Utah raptor", "Utahraptor"),
]

test "a name in two words is one animal or plant" {
  (typed, printed) = two_word_names[each(0..two_word_names.size)]
  expect_same_games(typed, printed)
}

test "the player can be an animal with a name in two words" {
  expect transcript([each("Tyrannosaurus rex", "a tyranosaurus rex")]) == transcript(["1"])
  expect transcript(["Spinosaurus rex"]) == transcript(["3"])
  expect transcript(["Utah raptor"]) == transcript(["Utahraptor"])
}

// What the player types to choose an animal, and the names that they might then call it by.
const players: List<(Text, List<Text>)> = [
  ("1", ["T. rex", "t-rex", "Tyrannosaurus", "Tyrannosaurus rex", "tyranosaurus rex"]),
  ("2", ["Triceratops", "tricerotops", "trike"]),
  ("3", ["Spinosaurus", "spinosaur", "spino", "spinasaurus"]),
  ("4", ["Stegosaurus", "stegosaur", "stego"]),
  ("5", ["Velociraptor", "raptor"]),
  ("6", ["Brachiosaurus", "longneck", "long-neck"]),
  ("Allosaurus", ["Allosaurus", "allosaur", "alosaurus"]),
  ("Utah raptor", ["Utahraptor", "Utah raptor"]),
]

test "an animal that eats is me just when it's my own kind" {
  (choice, _) = players[each(0..players.size)]
  for (kind, names) in players {
    for name in names {
      for opening in ["the ", "the big ", ""] {
        diary = transcript([choice, "{opening}{name} eats an egg", "diary"]).last_items(2)[0]
        expect diary == if kind == choice { "  Monday: an egg" } else { "  Monday: nothing" }
      }
    }
  }
}

test "each name of a food is that food, with a word for its kind or a second name after it" {
  for name, food in foods {
    if name is "dinosaur" | "dino" { continue }
    seconds = if food.is_plant { "plant fruit seed" } else { "dinosaur dino meat rex" }
    for second in "{seconds} {food.name}".words() {
      if second == name { continue }
      expect words_in("{name} {second}") == [:food(food, :one)]
    }
  }
}

test "either word of a name can make it plural" {
  expect words_in(each("tyrannosaurus rexes", "tyrannosauruses rex", "T. rex dinosaurs"))
    == [:food(:tyrannosaur, :several)]
  expect words_in("jelly fishes") == [:food(:jellyfish, :several)]
}

test "two foods in a row are still two, without a comma" {
  for first in Food.all {
    for second in Food.all {
      named = words_in("{first.many} {second.many}").filter(word => word is not :filler)
      expect named is [:food(one, _), :food(other, _)] and one == first and other == second
    }
  }
}

test "everyday words don't run together into a name" {
  expect words_in(each("me at", "a corn", "to ad", "long neck")).size == 2
}
