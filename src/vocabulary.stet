// The words that a player might type, and what each one means.
import ./world { Food, Place }

pub type Amount = one | counted(Int) | several | heaps

pub type Word =
  | food(Food, usual: Amount)
  | place(Place)
  | amount(Amount)
  | modern_food(Text)
  | eat
  | mealtime  // "fish for lunch"
  | sleep
  | pause  // It ends a clause.
  | negation
  | nearby  // The food after it is scenery: "ferns beside a raptor".
  | inside  // The food after it is in the one before: "a fish that ate a snail".
  | filler
  | unknown(Text)

// Other names for a food, in the singular.
table nicknames(food: Food) -> Str {
  :fern         => "plant grass moss horsetail vegetable salad"
  :leaf         => "bush twig"
  :mushroom     => "toadstool fungus fungi"
  :seaweed      => "kelp algae"
  :berry        => "blueberry blackberry strawberry raspberry"
  :fig          => "fruit"
  :cone         => "pinecone"
  :lily         => "waterlily"
  :nut          => "acorn seed"
  :jellyfish    => "jelly"
  :beetle       => "bug insect ant"
  :clam         => "mussel oyster shellfish"
  :crab         => "lobster shrimp crayfish"
  :fish         => "gar"
  :squid        => "octopus"
  :frog         => "toad"
  :turtle       => "tortoise"
  :crocodile    => "croc alligator"
  :shrew        => "mammal mouse mice rat"
  :bird         => "archaeopteryx chicken"
  :pterosaur    => "pterodactyl pteranodon terodactyl"
  :duckbill     => "hadrosaur parasaurolophus edmontosaurus iguanodon dinosaur dino meat"
  :triceratops  => "trike"
  :longneck     => "sauropod brachiosaurus brontosaurus diplodocus apatosaurus"
  :stegosaurus  => "stegosaur stego"
  :ankylosaurus => "ankylosaur"
  :raptor       => "velociraptor deinonychus"
  :tyrannosaur  => "rex trex tyrannosaurus tiranosaurus"
  else          => ""
}

table place_names(place: Place) -> Str {
  :forest  => "forest forrest wood woods jungle"
  :river   => "river riverbank stream lake pond waterfall"
  :swamp   => "swamp swamps marsh bog mud"
  :beach   => "beach sea seaside ocean shore coast"
  :plains  => "plains plain field fields meadow prairie valley desert"
  :volcano => "volcano volcanoes volcanoe mountain mountains hill hills cave"
}

const plain_words: List<(Word, Text)> = [
  (:eat, "eat eats ate eating eaten munch munches munched chomp chomps chomped gobble gobbles"),
  (:eat, "gobbled swallow swallows swallowed gulp gulps gulped nibble nibbles nibbled crunch"),
  (:eat, "crunched chew chewed bite bit devour devours devoured hunt hunts hunted catch catches"),
  (:eat, "caught graze grazed snack feast taste slurp steal stole have has had want try"),
  (:mealtime, "breakfast lunch dinner supper dessert"),
  (:sleep, "sleep sleeps slept asleep bed bedtime goodnight nap snooze zzz"),
  (:pause, ", and then but also plus"),
  (:negation, "no not never dont didnt doesnt wont cant without except instead zero"),
  (:nearby, "near beside next past from by behind under like while because"),
  (:inside, "that which who containing full stuffed"),
  (:amount(:one), "a an one another"),
  (:amount(:counted(2)), "two couple"),
  (:amount(:counted(3)), "three"),
  (:amount(:counted(4)), "four"),
  (:amount(:counted(5)), "five"),
  (:amount(:counted(6)), "six"),
  (:amount(:counted(7)), "seven"),
  (:amount(:counted(8)), "eight"),
  (:amount(:counted(9)), "nine"),
  (:amount(:counted(10)), "ten"),
  (:amount(:counted(11)), "eleven"),
  (:amount(:counted(12)), "twelve"),
  (:amount(:counted(13)), "thirteen"),
  (:amount(:counted(14)), "fourteen"),
  (:amount(:counted(15)), "fifteen"),
  (:amount(:counted(16)), "sixteen"),
  (:amount(:counted(17)), "seventeen"),
  (:amount(:counted(18)), "eighteen"),
  (:amount(:counted(19)), "nineteen"),
  (:amount(:several), "few several"),
  (:amount(:heaps), "lot lots loads heap heaps pile tons many all dozen twenty fifty hundred"),
  (:amount(:heaps), "hundreds thousand thousands million millions billion"),
  (:filler, "i im we my me it them its the some more of to at in on for with or up down now today"),
  (:filler, "? please just very too again big huge giant little small tiny baby whole juicy tasty"),
  (:filler, "yummy crunchy fresh fat ripe slimy green red blue pine water"),
]

const modern_foods = "pizza burger hamburger fries chip cake cookie biscuit candy chocolate cream "
  + "sandwich pasta spaghetti taco pancake cheese popcorn donut hotdog nugget human people professor"

// Well-known prehistoric animals that are no food here. Their names aren't misspellings of one.
// Between two that a slip is as close to, the first wins, so the one on the opening list leads.
const other_animals = """
  spinosaurus spino
  abelisaurus acrocanthosaurus alamosaurus albertosaurus allosaurus amargasaurus ampelosaurus
  anatosaurus anchisaurus andrewsarchus anomalocaris archelon argentavis argentinosaurus
  arthropleura atlantosaurus atrociraptor australovenator barosaurus baryonyx basilosaurus
  brachylophosaurus brontotherium camarasaurus camptosaurus carcharodontosaurus carnotaurus
  centrosaurus ceratosaurus cetiosaurus chasmosaurus coelophysis compsognathus corythosaurus
  cryolophosaurus daspletosaurus deinocheirus deinosuchus deinotherium dilophosaurus dimetrodon
  dimorphodon diplocaulus diprotodon dodo dracorex dreadnoughtus dromaeosaurus dryosaurus
  dunkleosteus edaphosaurus edmontonia elasmosaurus eoraptor euoplocephalus gallimimus
  giganotosaurus gigantosaurus giraffatitan glyptodon gorgosaurus herrerasaurus hesperornis
  ichthyosaurus indominus indoraptor kentrosaurus kronosaurus lambeosaurus liopleurodon
  lystrosaurus maiasaura mamenchisaurus mammoth mastodon megalodon megalosaurus meganeura
  megatherium mesosaurus microraptor mosasaurus nigersaurus nodosaurus nothosaurus ouranosaurus
  oviraptor pachycephalosaurus pachyrhinosaurus pentaceratops plateosaurus plesiosaurus pliosaurus
  postosuchus protoceratops psittacosaurus pterodaustro pyroraptor quetzalcoatlus saltasaurus
  sarcosuchus saurolophus sauropelta sauroposeidon scelidosaurus scutosaurus seismosaurus
  shonisaurus shunosaurus sinoceratops sinosaurus smilodon stegoceras stegodon
  stegouros stygimoloch styracosaurus styxosaurus suchomimus supersaurus tanystropheus tarbosaurus
  tenontosaurus teratosaurus therizinosaurus titanoboa titanoceratops titanosaurus torosaurus
  torvosaurus trilobite troodon tylosaurus tyrannotitan utahraptor velocisaurus
  """

pub fn word_set(words: Str) -> Set<Text> { Set.of(words.words().map(word => "{word}")) }

fn food_names() -> Map<Text, Food> {
  var names = Map<Text, Food>()
  for food in Food.all {
    names[food.name] = food
    for name in nicknames(food).words() { names[name] = food }
  }

  names
}

fn other_words() -> Map<Text, Word> {
  var words = Map<Text, Word>()
  for (meaning, spellings) in plain_words {
    for spelling in spellings.words() { words[spelling] = meaning }
  }

  for place in Place.all {
    for name in place_names(place).words() { words[name] = :place(place) }
  }

  words
}

pub const foods: Map<Text, Food> = food_names()
const others: Map<Text, Word> = other_words()

// "Allosaur" is as good a name as "allosaurus".
pub const other_animal_names = word_set("{other_animals} {other_animals.replace("saurus", "saur")}")

// What the word would be in the singular, if it's a plural.
pub fn singulars(word: Str) -> List<Text> {
  [("s", ""), ("es", ""), ("ies", "y"), ("ves", "f")].filter_map(((plural, singular)) => {
    "{try word.strip_suffix(plural)}{singular}"
  })
}

// It's none for a word that's unknown or misspelled.
pub fn exact_meaning_of(word: Str) -> Word? {
  if others.get(word) is some(meaning) { return meaning }
  if foods.get(word) is some(food) { return :food(food, :one) }
  for singular in singulars(word) {
    if foods.get(singular) is some(food) { return :food(food, :several) }
  }

  if modern_foods.words().any(food => food == word or singulars(word).has(food)) {
    return :modern_food(if word == "cream" { "ice cream" } else { word })
  }

  if word.bytes.all(byte => byte.is_digit()) {
    count = word.to_int() else return :amount(:heaps)
    return match count {
      0 => :negation
      1 => :amount(:one)
      else => :amount(:counted(count))
    }
  }

  none
}

pub fn is_exact_name(word: Str) -> Bool { foods.has(word) or other_animal_names.has(word) }

// There are two lists of words for "I", and making them one would change how some lines are read.
// These words are on both.
fn is_plain_i(word: Str) -> Bool { word is "i" | "im" | "ill" }

// Any form of "I" itself. "We" isn't one, so "so I'd" starts a clause and "so we" doesn't.
pub fn says_i(word: Str) -> Bool { is_plain_i(word) or word is "ive" | "id" }

// A subject that makes the next deed the player's. "I've" and "I'd" don't, so "we sleep" ends the
// day and "I'd sleep" doesn't.
pub fn is_player(word: Str) -> Bool { is_plain_i(word) or word is "we" | "lets" }
