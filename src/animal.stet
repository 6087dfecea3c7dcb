// Who the player is.
import ./prose { Page }
import ./vocabulary { Word }
import ./world { Place }

// `likes_plants` is none for an animal that the player made up.
pub data Animal { name: Text, home: Place, likes_plants: Bool? }

// The word for the player's kind of animal, if the game knows one.
pub fn Animal.kind(self) -> Word? {
  words = vocabulary.words_in(@name)
  if words.last() is some(:food(food, _)) { return :food(food, :one) }
  words.last_where(word => word is :unknown(name) and vocabulary.is_other_animal(name))
}

table Species   | title: Str      | home: Place | likes_plants: Bool | names: Str {
  rex           | "T. rex"        | :forest     | false              | "rex trex tyrannosaurus tyrannosaur"
  triceratops   | "Triceratops"   | :plains     | true               | "triceratops"
  spinosaurus   | "Spinosaurus"   | :river      | false              | "spinosaurus spino"
  stegosaurus   | "Stegosaurus"   | :swamp      | true               | "stegosaurus stego"
  velociraptor  | "Velociraptor"  | :volcano    | false              | "velociraptor raptor"
  brachiosaurus | "Brachiosaurus" | :forest     | true               | "brachiosaurus longneck"
}

pub fn ask(edit page: Page) {
  page.say("Which animal are you?")
  for at, species in Species.all { page.item("  {at + 1}. ", species.title) }
  page.say("Type a number, or the name of any animal you like.")
}

const lead_in = ["i", "im", "am", "want", "to", "be", "a", "an", "the"]

// Returns none if the line has no name in it.
pub fn named_in(line: Str) -> Animal? {
  words =
    vocabulary.tokens_in(line).map(token => token.text).filter(word => not vocabulary.is_mark(word))
  if words.first() is some("eat" | "go") { return none }
  for at, species in Species.all {
    if words == ["{at + 1}"] or species.names.words().any(name => words.has(name)) {
      return Animal { name: species.title, home: species.home, likes_plants: species.likes_plants }
    }
  }

  name = words[try words.find_where(word => not lead_in.has(word))..].join(" ")
  if name.to_int() is not none { return none }
  Animal { name: prose.capitalized(name), home: :forest, likes_plants: none }
}

expect named_in("3")?.name == "Spinosaurus"
expect named_in("I want to be a T. Rex!")?.name == "T. rex"
expect named_in("an ALLOSAURUS")?.name == "Allosaurus"
expect named_in("a dragon with 2 heads")?.name == "Dragon with 2 heads"
expect named_in(each("", "7", "I am a", "eat a fish")) is none
