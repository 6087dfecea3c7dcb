// A slow model of the professor, written from NOTES.md. It follows the food web by itself and tries
// menus one after another, and shares only the tables in world.stet with the real one.
import ./claims { Point, Talent }
import ./world { Food, Place, Remnant }

// The dish was eaten, and `source` left the scrap. That's the dish itself, or something inside it.
pub data Guess { dish: Food, source: Food }

// The foods in `food`, and itself, that could be there without leaving anything that's missing.
fn could_hold(food: Food, fossil: [Remnant]) -> List<Food> {
  if food.remnant is some(own) and not fossil.has(own) { return [] }
  [food] + world.diet(food).flat_map(prey => could_hold(prey, fossil))
}

table foods_needing(talent: Talent) -> List<Food> {
  :swimming  => [:seaweed, :lily, :jellyfish, :ammonite, :fish, :squid, :shark]
  :crunching => [:cone, :nut, :snail, :clam, :crab, :turtle]
  :sneaking  => [:egg, :shrew, :raptor]
  :pouncing  => [:beetle, :frog, :lizard, :bird, :pterosaur]
  :wrestling => [:crocodile, :duckbill, :triceratops, :longneck, :stegosaurus, :ankylosaurus, :tyrannosaur]
  :climbing  => [:leaf, :fig]
  :sniffing  => [:fern, :flower, :mushroom, :berry, :worm]
}

const place_order: List<Place> = [:forest, :river, :swamp, :beach, :plains, :volcano]

// Where she places a dish while she heeds these doubts. It's none if no place is left.
pub fn place_of(dish: Food, heeded: [Point]) -> Place? {
  if not heeded.has(:lived(world.home(dish))) { return world.home(dish) }
  place_order.first_where(place => place.offers(dish) and not heeded.has(:lived(place)))
}

pub fn Guess.leads_to(self, point: Point, heeded: [Point]) -> Bool {
  match point {
    :ate(food) | :named_for(food) => @dish == food
    :stowaway(food) => @source == food and @dish != food
    :hunter => not @dish.is_plant
    :grazer => @dish.is_plant
    :lived(place) => place_of(@dish, heeded) == place
    :talent(talent) => foods_needing(talent).has(@dish)
  }
}

pub fn Guess.survives(self, heeded: [Point]) -> Bool {
  place_of(@dish, heeded) is not none and not heeded.any(doubt => @leads_to(doubt, heeded))
}

// `finds` has the guesses for each kind of scrap in each fossil. The newest doubt comes last.
pub data SlowProfessor {
  finds: List<List<Guess>> = [],
  doubts: List<Point> = [],
  unloved: List<Food> = [],
}

pub fn guesses_for(remnant: Remnant, fossil: [Remnant]) -> List<Guess> {
  Food.all.flat_map(dish => {
    sources = could_hold(dish, fossil).filter(source => source.remnant == remnant)
    sources.map(source => Guess { dish, source })
  })
}

pub fn SlowProfessor.examine(edit self, fossil: [Remnant]) {
  for remnant in Set.of(fossil) { @finds.push(guesses_for(remnant, fossil)) }
}

fn SlowProfessor.can_heed(self, doubts: [Point]) -> Bool {
  @finds.all(guesses => guesses.any(guess => guess.survives(doubts)))
}

// Returns whether she gives way.
pub fn SlowProfessor.challenge(edit self, point: Point) -> Bool {
  if point is :named_for(dish) {
    @unloved.push(dish)
    return true
  }

  gives_way = @can_heed([point])
  if gives_way { @doubts.push(point) }
  gives_way
}

// She heeds what doubts she can, newest first.
pub fn SlowProfessor.heeded(self) -> List<Point> {
  var heeded = List<Point>()
  for doubt in reverse @doubts {
    if @can_heed(heeded + [doubt]) { heeded.push(doubt) }
  }

  heeded
}

// The guesses that her doubts leave.
pub fn SlowProfessor.open_finds(self) -> List<List<Guess>> {
  heeded = @heeded()
  @finds.map(guesses => guesses.filter(guess => guess.survives(heeded)))
}

// Whether at most `room` dishes can meet every need, trying each dish both on and off the menu.
fn can_meet(needs: [List<Food>], room: Int) -> Bool {
  if needs.any(need => need.is_empty()) or room < 0 { return false }
  dish = needs.first()?.first() else return true
  can_meet(needs.filter(need => not need.has(dish)), room - 1)
    or can_meet(needs.map(need => need.filter(other => other != dish)), room)
}

pub fn SlowProfessor.is_shortest(self, menu: [Food]) -> Bool {
  needs =
    Set.of(@open_finds().map(guesses => Set.of(guesses.map(guess => guess.dish)).keys())).keys()
  needs.all(need => need.any(dish => menu.has(dish))) and not can_meet(needs, menu.size - 1)
}

// `blamed` has the dish that she blames for each find. In a tie, the earlier find's dish wins.
pub fn SlowProfessor.favorite(self, blamed: [Food]) -> Food? {
  var best: Food? = none, most = 0
  for dish in blamed {
    finds = blamed.count(other => other == dish)
    if finds > most and not @unloved.has(dish) {
      best = dish
      most = finds
    }
  }

  best
}
