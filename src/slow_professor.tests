// A slow model of the professor, written from the rules in README.md and NOTES.md. It follows the
// food web by itself and tries menus one after another, and shares only the tables in world.stet
// with the real one.
import ./claims { Point, Talent }
import ./world { Food, Place, Remnant }

// The dish was eaten, and `source` left the scrap. That's the dish itself, or something that's
// `depth` bellies down inside it.
pub data Guess { dish: Food, source: Food, depth: Int }

// The foods in `food`, and itself, that could be there without leaving anything that's missing.
fn could_hold(food: Food, fossil: [Remnant], depth: Int = 0) -> List<(Food, Int)> {
  if food.remnant is some(own) and not fossil.has(own) { return [] }
  [(food, depth)] + world.diet(food).flat_map(prey => could_hold(prey, fossil, depth + 1))
}

table foods_needing(talent: Talent) -> List<Food> {
  :swimming  => [:seaweed, :lily, :jellyfish, :ammonite, :fish, :squid, :shark]
  :crunching => [:cone, :nut, :snail, :clam, :crab, :turtle]
  :sneaking  => [:egg, :shrew, :raptor]
  :pouncing  => [:beetle, :frog, :lizard, :bird, :pterosaur]
  :wrestling => [:crocodile, :duckbill, :triceratops, :longneck, :stegosaurus, :ankylosaurus, :tyrannosaur]
  :climbing  => [:leaf, :fig]
  :sniffing  => [:fern, :flower, :mushroom, :berry, :worm]
}

const place_order: List<Place> = [:forest, :river, :swamp, :beach, :plains, :volcano]

// Where she places a dish while she heeds these doubts. It's none if no place is left.
pub fn place_of(dish: Food, heeded: [Point]) -> Place? {
  if not heeded.has(:lived(world.home(dish))) { return world.home(dish) }
  place_order.first_where(place => place.offers(dish) and not heeded.has(:lived(place)))
}

pub fn Guess.leads_to(self, point: Point, heeded: [Point]) -> Bool {
  match point {
    :ate(food) | :named_for(food) => @dish == food
    :stowaway(food) => @source == food and @dish != food
    :hunter => not @dish.is_plant
    :grazer => @dish.is_plant
    :lived(place) => place_of(@dish, heeded) == place
    :talent(talent) => foods_needing(talent).has(@dish)
  }
}

pub fn Guess.survives(self, heeded: [Point]) -> Bool {
  place_of(@dish, heeded) is not none and not heeded.any(doubt => @leads_to(doubt, heeded))
}

// It's the dish's hard part or, for a soft dish, something from its belly.
fn Guess.is_own(self, dish: Food) -> Bool {
  @dish == dish and (@depth == 0 or dish.remnant is none)
}

pub type Told = denied(Point) | suggested(Food)

// The newest dish comes first.
pub data Heeded { doubts: List<Point> = [], dishes: List<Food> = [] }

// `kinds` has the guesses for each kind of scrap in each fossil, and `tags` has the kind of each
// scrap on her table. `told` has each step that I haven't taken back, with the newest last.
pub data SlowProfessor {
  kinds: List<List<Guess>> = [],
  tags: List<Int> = [],
  told: List<Told> = [],
}

pub fn guesses_for(remnant: Remnant, fossil: [Remnant]) -> List<Guess> {
  Food.all.flat_map(dish => {
    sources = could_hold(dish, fossil).filter(((source, _)) => source.remnant == remnant)
    sources.map(((source, depth)) => Guess { dish, source, depth })
  })
}

pub fn SlowProfessor.examine(edit self, fossil: [Remnant]) {
  kinds = Set.of(fossil).keys()
  for remnant in fossil {
    @tags.push(@kinds.size + (kinds.find(remnant) else panic("it's there")))
  }

  for remnant in kinds { @kinds.push(guesses_for(remnant, fossil)) }
}

// Whether each list can be given a different one of its tags. It tries every way, except that a
// list with more tags than rivals can always be served last.
fn can_share(wants: [List<Int>]) -> Bool {
  if wants.is_empty() { return true }
  for at, tags in wants {
    others = wants[..at] + wants[at + 1..]
    if tags.size > others.count(other => other.any(tag => tags.has(tag))) {
      return can_share(others)
    }
  }

  sorted = wants.sorted_by(tags => tags.size)
  sorted[0].any(tag => can_share(sorted[1..].map(other => other.filter(one => one != tag))))
}

// The tags that could be the dish's own.
fn SlowProfessor.tags_for(self, dish: Food, doubts: [Point]) -> List<Int> {
  @tags_where(tag => @kinds[@tags[tag]].any(guess => guess.is_own(dish) and guess.survives(doubts)))
}

fn SlowProfessor.tags_where(self, is_wanted: fn(Int) -> Bool) -> List<Int> {
  List.filled_by(@tags.size, tag => Int(tag)).filter(is_wanted)
}

fn SlowProfessor.can_heed(self, heeded: Heeded) -> Bool {
  @kinds.all(guesses => guesses.any(guess => guess.survives(heeded.doubts)))
    and can_share(heeded.dishes.map(dish => @tags_for(dish, heeded.doubts)))
}

// Returns whether she gives way.
pub fn SlowProfessor.challenge(edit self, point: Point) -> Bool {
  gives_way = point is :named_for(_) or @can_heed(Heeded { doubts: [point] })
  if gives_way { @told.push(:denied(point)) }
  gives_way
}

// Returns whether she accepts the dish.
pub fn SlowProfessor.suggest(edit self, dish: Food) -> Bool {
  accepts = @kinds.any(guesses => guesses.any(guess => guess.dish == dish))
  if accepts { @told.push(:suggested(dish)) }
  accepts
}

// She forgets the last step, which is returned.
pub fn SlowProfessor.undo(edit self) -> Told? { @told.pop() }

// The dishes that the ending may list as my word or my fib.
pub fn SlowProfessor.accepted(self) -> List<Food> {
  Food.all.filter(dish => @told.has(:suggested(dish)))
}

// She heeds what she can, newest first.
pub fn SlowProfessor.heeded(self) -> Heeded {
  var heeded = Heeded {}
  for told in reverse @told {
    var more = copy heeded
    match told {
      :denied(:named_for(_)) => continue
      :denied(point) => more.doubts.push_unique(point)
      :suggested(dish) => more.dishes.push_unique(dish)
    }

    if @can_heed(more) { heeded = more }
  }

  heeded
}

// The guesses that her doubts leave, for each kind.
fn SlowProfessor.open_kinds(self, doubts: [Point]) -> List<List<Guess>> {
  @kinds.map(guesses => guesses.filter(guess => guess.survives(doubts)))
}

fn simplest(guesses: [Guess]) -> Guess {
  guesses.min_by(guess => guess.depth) else panic("a scrap is left unexplained")
}

// How she reads each tag, given her menu.
pub fn SlowProfessor.readings(self, menu: [Food]) -> List<Guess> {
  heeded = @heeded()
  open = @open_kinds(heeded.doubts)
  var readings = @tags.map(kind => simplest(open[kind].filter(guess => menu.has(guess.dish))))
  for dish in heeded.dishes {
    if readings.any(guess => guess.is_own(dish)) { continue }

    // A dish that has a scrap has to keep one, and one that hasn't must still be able to get one.
    needs = heeded.dishes.filter(other => other != dish).map(other => {
      held = @tags_where(tag => readings[tag].is_own(other))
      if held.is_empty() { @tags_for(other, heeded.doubts) } else { held }
    })

    spare = @tags_for(dish, heeded.doubts)
        .last_where(tag => can_share(needs + [List.filled(1, tag)]))
      else panic("no tag can be spared")
    readings[spare] = simplest(open[@tags[spare]].filter(guess => guess.is_own(dish)))
  }

  readings
}

// The first tag of each find. Like scraps are one find if she reads them alike.
pub fn SlowProfessor.first_tags(self, readings: [Guess]) -> List<Int> {
  @tags_where(tag => @first_tag_like(tag, readings) == tag)
}

fn SlowProfessor.first_tag_like(self, tag: Int, readings: [Guess]) -> Int {
  for other in 0..tag {
    if @tags[other] == @tags[tag] and readings[other] == readings[tag] { return other }
  }

  tag
}

// Whether at most `room` dishes can meet every need, trying each dish both on and off the menu.
fn can_meet(needs: [List<Food>], room: Int) -> Bool {
  if needs.any(need => need.is_empty()) or room < 0 { return false }
  dish = needs.first()?.first() else return true
  can_meet(needs.filter(need => not need.has(dish)), room - 1)
    or can_meet(needs.map(need => need.filter(other => other != dish)), room)
}

pub fn SlowProfessor.is_shortest(self, menu: [Food]) -> Bool {
  heeded = @heeded()
  suspects =
    @open_kinds(heeded.doubts).map(guesses => Set.of(guesses.map(guess => guess.dish)).keys())
  needs = heeded.dishes.map(dish => List.filled(1, dish)) + Set.of(suspects).keys()
  needs.all(need => need.any(dish => menu.has(dish))) and not can_meet(needs, menu.size - 1)
}

// `blamed` has the dish that she blames for each find. In a tie, the earlier find's dish wins.
pub fn SlowProfessor.favorite(self, blamed: [Food]) -> Food? {
  var best: Food? = none, most = 0
  for dish in blamed {
    finds = blamed.count(other => other == dish)
    if finds > most and not @told.has(:denied(:named_for(dish))) {
      best = dish
      most = finds
    }
  }

  best
}
