// Who the player is.
import ./prose { Page }
import ./spelling
import ./splitting
import ./tokens { Token }
import ./vocabulary { Word }
import ./world { Place }

// `likes_plants` is none for an animal that the player made up.
pub data Animal { name: Text, home: Place, likes_plants: Bool? }

// The word for the player's kind of animal, if the game knows one.
pub fn Animal.kind(self) -> Word? {
  words = splitting.words_in(@name)
  if words.last() is some(:food(food, _)) { return :food(food, :one) }
  words.last_where(word => word is :unknown(name) and spelling.is_other_animal(name))
}

table Species   | title: Str      | home: Place | likes_plants: Bool | names: Str {
  rex           | "T. rex"        | :forest     | false              | "rex trex tyrannosaurus tyrannosaur tiranosaurus"
  triceratops   | "Triceratops"   | :plains     | true               | "triceratops"
  spinosaurus   | "Spinosaurus"   | :river      | false              | "spinosaurus spinosaur spino"
  stegosaurus   | "Stegosaurus"   | :swamp      | true               | "stegosaurus stegosaur stego"
  velociraptor  | "Velociraptor"  | :volcano    | false              | "velociraptor raptor"
  brachiosaurus | "Brachiosaurus" | :forest     | true               | "brachiosaurus longneck"
}

pub fn ask(edit page: Page) {
  page.say("Which animal are you?")
  for at, species in Species.all { page.item("  {at + 1}. ", species.title) }
  page.say("Type a number, or the name of any animal you like.")
}

const lead_in = ["i", "im", "am", "want", "to", "be", "a", "an", "the", "pick", "choose", "number"]

fn Species.animal(self) -> Animal {
  Animal { name: @title, home: @home, likes_plants: @likes_plants }
}

fn species_called(token: Token) -> Species? {
  name = spelling.spelled_right(token.text)
  Species.all.first_where(species => species.names.words().has(name))
}

// Returns none if the line has no name in it, or leaves it in doubt which is meant.
pub fn named_in(line: Str) -> Animal? {
  tokens = splitting.tokens_in(line)
    .filter(token => not splitting.is_mark(token.text) and token.text != "please")
  if tokens.first()?.text is some("eat" | "go") { return none }
  if tokens.filter_map(species_called).first() is some(species) {
    is_in_doubt = tokens.any(token => match species_called(token) {
      some(other) => other != species
      none => token.meaning is :negation or token.names_other_animal()
    })

    return if is_in_doubt { none } else { species.animal() }
  }

  name = tokens[try tokens.find_where(token => not lead_in.has(token.text))..]
  match name.map(token => token.meaning) {
    [:amount(:one)] => Species.all[0].animal()
    [:amount(:counted(number))] => (try Species.all.get(number - 1)).animal()
    [:amount(_) | :negation] => none
    else => Animal {
      name: prose.capitalized(name.map(token => token.text).join(" ")),
      home: :forest,
      likes_plants: none,
    }
  }
}

expect named_in("3")?.name == "Spinosaurus"
expect named_in("I want to be a T. Rex!")?.name == "T. rex"
expect named_in("an ALLOSAURUS")?.name == "Allosaurus"
expect named_in("a dragon with 2 heads")?.name == "Dragon with 2 heads"
expect named_in(each("", "7", "I am a", "eat a fish")) is none
