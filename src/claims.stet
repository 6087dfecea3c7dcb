// What the professor concludes about the animal's life, and the scrap behind each conclusion.
import ./evidence { Reading }
import ./theory { Theory }
import ./world { Food, Place }

pub type Talent = swimming | crunching | sneaking | pouncing | wrestling | climbing | sniffing

// What she supposes it takes to get hold of a food.
table talent_for(food: Food) -> Talent {
  :fish or :squid or :shark or :ammonite or :jellyfish or :lily or :seaweed => :swimming
  :nut or :cone or :snail or :clam or :crab or :turtle => :crunching
  :egg or :shrew or :raptor                            => :sneaking
  :beetle or :frog or :lizard or :bird or :pterosaur   => :pouncing
  :crocodile or :duckbill or :triceratops or :longneck => :wrestling
  :stegosaurus or :ankylosaurus or :tyrannosaur        => :wrestling
  :fig or :leaf                                        => :climbing
  :berry or :fern or :flower or :mushroom or :worm     => :sniffing
}

pub type Point =
  | ate(Food)
  | stowaway(Food)  // It got in only because the prey had swallowed it.
  | hunter
  | grazer
  | lived(Place)
  | talent(Talent)
  | named_for(Food)  // She names the species for its favorite dish.

pub fn Point.follows_from(self, reading: Reading) -> Bool {
  story = reading.story
  match self {
    :ate(dish) | :named_for(dish) => story.dish == dish
    :stowaway(food) => story.swallowed.last() == food
    :hunter => not story.dish.is_plant
    :grazer => story.dish.is_plant
    :lived(place) => reading.place == place
    :talent(talent) => talent_for(story.dish) == talent
  }
}

pub data Claim { point: Point, grounds: Reading }

fn Point.support(self, readings: [Reading]) -> Int {
  readings.count(reading => @follows_from(reading))
}

// Of several rival points, the one with the most readings behind it.
fn best_supported(rivals: [Point], readings: [Reading]) -> Point? {
  rivals.min_by(point => -point.support(readings))
}

// Whether another dish on her menu explains more finds than this one.
pub fn is_outdone(dish: Food, theory: Theory) -> Bool {
  finds = Point.ate(dish).support(theory.readings)
  theory.menu.any(other => Point.ate(other).support(theory.readings) > finds)
}

// Everything that she'd like to say, in the lecture's order.
fn points_to_make(theory: Theory, denied_favorites: [Food]) -> List<Point> {
  claim every reading in theory.readings { result.has(:ate(reading.story.dish)) }
  claim every dish in denied_favorites { not result.has(:named_for(dish)) }

  readings = theory.readings
  dishes = readings.map(reading => reading.story.dish)
  var points = List<Point>()
  for dish in dishes { points.push_unique(:ate(dish)) }
  for food in readings.filter_map(reading => reading.story.swallowed.last()) {
    if not dishes.has(food) { points.push_unique(:stowaway(food)) }
  }

  points.extend([Point.hunter, Point.grazer])
  for rivals in [
    readings.map(reading => Point.lived(reading.place)),
    dishes.map(dish => Point.talent(talent_for(dish))),
    dishes.filter(dish => not denied_favorites.has(dish)).map(dish => Point.named_for(dish)),
  ] {
    if best_supported(rivals, readings) is some(point) { points.push(point) }
  }

  points
}

// She makes a point only if a scrap stands behind it, and cites the one with the simplest story.
pub fn made_from(theory: Theory, denied_favorites: [Food]) -> List<Claim> {
  claim every made in result {
    theory.readings.has(made.grounds) and made.point.follows_from(made.grounds)
  }

  claim every reading in theory.readings {
    any made in result { made.point == :ate(reading.story.dish) }
  }

  claim every made in result {
    if made.point is :named_for(dish) { not denied_favorites.has(dish) }
  }

  points_to_make(theory, denied_favorites).filter_map(point => {
    support = theory.readings.filter(reading => point.follows_from(reading))
    Claim { point, grounds: try support.min_by(reading => reading.story.swallowed.size) }
  })
}
