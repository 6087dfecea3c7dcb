// The prehistoric world: where things live, which hard part each one has, and who eats whom. This
// is common knowledge, which the animal's week and the professor both draw on.

pub table Place | title: Str    | at: Str {
  forest        | "the forest"  | "in the forest"
  river         | "the river"   | "by the river"
  swamp         | "the swamp"   | "in the swamp"
  beach         | "the beach"   | "at the beach"
  plains        | "the plains"  | "on the plains"
  volcano       | "the volcano" | "on the volcano"
}

// The seeds, scales and shell that digestion spares. Some could come from more than one animal.
pub table Remnant | noun: Str {
  berry_seed      | "berry seed"
  fig_seed        | "fig seed"
  pine_seed       | "pine seed"
  lily_seed       | "lily seed"
  shiny_scale     | "shiny scale"
  rough_scale     | "sandpapery scale"
  tiny_scale      | "tiny scale"
  pebbly_scale    | "pebbly scale"
  armor_scale     | "thick armor scale"
  giant_scale     | "giant scarred scale"
  nutshell        | "nutshell"
  eggshell        | "speckled eggshell"
  wing_shell      | "glittery wing shell"
  spiral_shell    | "spiral shell"
  clam_shell      | "clam shell"
  crab_shell      | "spiky claw shell"
  turtle_shell    | "domed shell"
}

// A food with no remnant is soft all the way through.
pub table Food | one: Str          | many: Str        | remnant: Remnant? | is_plant: Bool = false {
  fern         | "a fern"          | "ferns"          | none              | true
  leaf         | "a leaf"          | "leaves"         | none              | true
  flower       | "a flower"        | "flowers"        | none              | true
  mushroom     | "a mushroom"      | "mushrooms"      | none              | true
  seaweed      | "some seaweed"    | "seaweed"        | none              | true
  berry        | "a berry"         | "berries"        | :berry_seed       | true
  fig          | "a fig"           | "figs"           | :fig_seed         | true
  cone         | "a pine cone"     | "pine cones"     | :pine_seed        | true
  lily         | "a water lily"    | "water lilies"   | :lily_seed        | true
  nut          | "a nut"           | "nuts"           | :nutshell         | true
  egg          | "an egg"          | "eggs"           | :eggshell
  worm         | "a worm"          | "worms"          | none
  jellyfish    | "a jellyfish"     | "jellyfish"      | none
  beetle       | "a beetle"        | "beetles"        | :wing_shell
  snail        | "a snail"         | "snails"         | :spiral_shell
  clam         | "a clam"          | "clams"          | :clam_shell
  crab         | "a crab"          | "crabs"          | :crab_shell
  ammonite     | "an ammonite"     | "ammonites"      | :spiral_shell
  fish         | "a fish"          | "fish"           | :shiny_scale
  squid        | "a squid"         | "squid"          | none
  shark        | "a shark"         | "sharks"         | :rough_scale
  frog         | "a frog"          | "frogs"          | none
  lizard       | "a lizard"        | "lizards"        | :tiny_scale
  turtle       | "a turtle"        | "turtles"        | :turtle_shell
  crocodile    | "a crocodile"     | "crocodiles"     | :armor_scale
  shrew        | "a shrew"         | "shrews"         | none
  bird         | "a bird"          | "birds"          | none
  pterosaur    | "a pterosaur"     | "pterosaurs"     | none
  duckbill     | "a duckbill"      | "duckbills"      | :pebbly_scale
  triceratops  | "a Triceratops"   | "Triceratops"    | :pebbly_scale
  longneck     | "a longneck"      | "longnecks"      | :pebbly_scale
  stegosaurus  | "a Stegosaurus"   | "Stegosauruses"  | :armor_scale
  ankylosaurus | "an Ankylosaurus" | "Ankylosauruses" | :armor_scale
  raptor       | "a raptor"        | "raptors"        | :tiny_scale
  tyrannosaur  | "a T. rex"        | "T. rexes"       | :giant_scale
}

pub fn Food.is_animal(self) -> Bool { not @is_plant and self != :egg }

// Where a food is usually found.
pub table home(food: Food) -> Place {
  :leaf or :mushroom or :fig or :beetle or :shrew or :longneck or :tyrannosaur   => :forest
  :clam or :fish or :turtle or :duckbill                                         => :river
  :lily or :worm or :snail or :frog or :crocodile                                => :swamp
  :seaweed or :jellyfish or :crab or :ammonite or :squid or :shark or :pterosaur => :beach
  :fern or :flower or :nut or :egg or :triceratops or :stegosaurus or :raptor    => :plains
  :berry or :cone or :lizard or :bird or :ankylosaurus                           => :volcano
}

// The foods that stray into a place from their homes.
table visitors(place: Place) -> List<Food> {
  :forest  => [:fern, :berry, :cone, :nut, :worm, :bird]
  :river   => [:fern, :lily, :snail, :frog, :crocodile]
  :swamp   => [:fern, :leaf, :beetle, :fish, :turtle]
  :beach   => [:egg, :clam, :fish, :turtle]
  :plains  => [:lizard, :duckbill, :longneck, :tyrannosaur]
  :volcano => [:fern, :egg, :pterosaur]
}

pub fn Place.offers(self, food: Food) -> Bool { home(food) == self or visitors(self).has(food) }

// Everywhere that a food is found, with its usual home first.
pub fn haunts(food: Food) -> List<Place> {
  claim every place: Place { result.has(place) == place.offers(food) }

  Place.all.filter(place => place.offers(food)).sorted_by(place => place != home(food))
}

// What a food may have in its belly. Nothing eats its way around to itself.
pub table diet(food: Food) -> List<Food> {
  :beetle       => [:mushroom]
  :snail        => [:leaf]
  :crab         => [:seaweed, :clam]
  :ammonite     => [:crab]
  :fish         => [:worm, :snail, :lily]
  :squid        => [:crab]
  :shark        => [:fish, :ammonite, :squid]
  :frog         => [:worm, :beetle, :snail]
  :lizard       => [:beetle, :berry]
  :turtle       => [:jellyfish, :lily, :clam]
  :crocodile    => [:fish, :frog, :turtle]
  :shrew        => [:worm, :fig, :nut]
  :bird         => [:worm, :berry, :cone]
  :pterosaur    => [:fish]
  :duckbill     => [:lily, :cone]
  :triceratops  => [:fern, :nut, :berry]
  :longneck     => [:leaf, :fig]
  :stegosaurus  => [:fern, :flower]
  :ankylosaurus => [:fern, :berry]
  :raptor       => [:shrew, :lizard, :egg]
  :tyrannosaur  => [:duckbill, :triceratops]
  else          => []
}

// A dish, and what was inside it: each of `swallowed` was in the belly of the one before.
pub data Mouthful { dish: Food, swallowed: List<Food> = [] }

pub fn Mouthful.foods(self) -> List<Food> {
  claim every food: Food { result.has(food) == (food == @dish or @swallowed.has(food)) }
  claim result == [@dish] + @swallowed

  var foods: List<Food> = [@dish]
  foods.extend(@swallowed)
  foods
}

pub fn Mouthful.innermost(self) -> Food { @swallowed.last() else @dish }

// Each food that was swallowed is in the diet of the one around it.
pub spec fn follows_web(dish: Food, swallowed: [Food]) -> Bool {
  every at, prey in swallowed {
    diet(if at == 0 { dish } else { swallowed[at - 1] }).has(prey)
  }
}

spec fn lists(found: [Mouthful], dish: Food, swallowed: [Food]) -> Bool {
  any one in found { one.dish == dish and one.swallowed == swallowed }
}

spec fn goes_deeper(found: [Mouthful], outer: Mouthful) -> Bool {
  every prey in diet(outer.innermost()) { lists(found, outer.dish, outer.swallowed + [prey]) }
}

proof fn misses_nothing(found: [Mouthful], dish: Food, swallowed: [Food]) {
  require lists(found, dish, []), every outer in found { goes_deeper(found, outer) }
  require follows_web(dish, swallowed)
  claim lists(found, dish, swallowed)

  if swallowed.last() is some(prey) {
    spec rest = swallowed[..swallowed.size - 1]
    misses_nothing(found, dish, rest)
  }
}

fn all_mouthfuls() -> List<Mouthful> {
  claim every one: Mouthful { result.has(one) == follows_web(one.dish, one.swallowed) }

  var found = Food.all.map(dish => Mouthful { dish }), next = 0
  while next < found.size {
    invariant every one in found { follows_web(one.dish, one.swallowed) }
    invariant every done in found[..next] { goes_deeper(found, done) }

    outer = found[next]
    found.append(diet(outer.innermost())
      .map(prey => Mouthful { ..outer, swallowed: outer.swallowed + [prey] }))
    next += 1
  }

  prove every one: Mouthful {
    if follows_web(one.dish, one.swallowed) { lists(found, one.dish, one.swallowed) }
  } by {
    misses_nothing(found, one.dish, one.swallowed)
  }

  found
}

// The claim is on a type, since a constant doesn't keep those of the function that made it.
pub type FoodWeb { pub readonly mouthfuls: List<Mouthful> }
  claim every one: Mouthful { @mouthfuls.has(one) == follows_web(one.dish, one.swallowed) }

fn FoodWeb.new() -> FoodWeb { FoodWeb { mouthfuls: all_mouthfuls() } }

// Every mouthful that the food web allows, with the simplest first.
pub const food_web = FoodWeb()
