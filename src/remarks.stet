// How the professor words a claim, and the reasoning behind it.
import ./claims { Claim, Point, Talent }
import ./evidence { Label, Reading }
import ./prose
import ./theory { Theory }
import ./world { Food, Mouthful }

// Fossils are lettered in the order that they were dug up. There's one for each day at most.
pub const letters = "ABCDEFG"

pub fn letter(fossil: Size) -> Char { Char(letters[fossil]) }

pub fn tag(label: Label) -> Text { "{letter(label.fossil)}{label.scrap + 1}" }

// As in "a snail inside a fish".
pub fn source(story: Mouthful) -> Text {
  story.foods().reversed().map(food => "{food.one}").join(" inside ")
}

table boast(talent: Talent) -> Str {
  :swimming  => "It was a champion swimmer"
  :crunching => "It had jaws like a nutcracker"
  :sneaking  => "It crept about at night, on tiptoe"
  :pouncing  => "It could pounce like a kitten"
  :wrestling => "It was as big as a bus, and wrestled its dinner"
  :climbing  => "It climbed trees"
  :sniffing  => "It had an enormous, sensitive nose"
}

table latin(food: Food) -> Str {
  :berry               => "Baccasaurus"
  :fig                 => "Ficusaurus"
  :cone                => "Conodon"
  :lily                => "Liliceratops"
  :nut                 => "Nucifragodon"
  :egg                 => "Omelettoraptor"
  :beetle              => "Scarabeosaurus"
  :snail or :ammonite  => "Spiralodon"
  :clam or :crab       => "Crunchosaurus"
  :fish or :squid      => "Splashodon"
  :frog                => "Ribbitoraptor"
  :lizard or :shrew    => "Snatchosaurus"
  :turtle              => "Testudodon"
  :bird or :pterosaur  => "Flapsnappus"
  :shark or :crocodile => "Chompodon"
  else                 => "Gigantogulpus"
}

pub fn statement(point: Point) -> Text {
  match point {
    :ate(dish) => "It ate {dish.many}"
    :stowaway(food) => "It swallowed {food.many} only by accident"
    :hunter => "It was a fearsome hunter"
    :grazer => "It was a gentle soul who loved plants"
    :lived(place) => "It lived {place.at}"
    :talent(talent) => boast(talent)
    :named_for(dish) => "It loved {dish.many} best, so I name it {latin(dish)} plopi"
  }
}

const flourishes = ["Obviously.", "No doubt about it.", "I'd bet my hat on it.", "Write that down."]

// A claim as she first announces it, with its scrap.
pub fn announcement(made: Claim) -> Text {
  aside = match made.point {
    :ate(dish) if dish.remnant is none => " They melt away, but what they swallowed doesn't!"
    :ate(dish) => " {flourishes[Int(dish) % flourishes.size]}"
    :stowaway(_) => " Blame the {made.grounds.story.dish.many}."
    else => ""
  }

  citation = prose.unbroken("[{tag(made.grounds.label)}: {made.grounds.remnant.noun}]")
  "{statement(made.point)}.{aside} {citation}"
}

pub fn pointing_at(reading: Reading) -> Text {
  "scrap {tag(reading.label)}, {prose.counted(1, reading.remnant.noun)}"
}

pub fn account(reading: Reading) -> Text {
  "Look at {pointing_at(reading)}. It came from {source(reading.story)}."
}

// The steps from the scrap to the claim.
pub fn reasoning(made: Claim, theory: Theory) -> Text {
  dish = made.grounds.story.dish
  step = match made.point {
    :ate(_) if dish.remnant is none => "Only the {dish.many} themselves were too soft to last."
    :ate(_) => "And how did that get into a dropping? It was eaten!"
    :stowaway(_) => "Eat the one, and you get the other for free."
    :hunter => "You don't get {dish.many} by asking nicely."
    :grazer => "Nobody who eats {dish.many} can be all bad."
    :lived(place) => "And where does one find {dish.many}? {prose.capitalized(place.at)}!"
    :talent(_) => "How else would it manage {dish.many}?"
    :named_for(_) if claims.is_outdone(dish, theory) =>
      "You won't let me have my first choice, so it must be {dish.many}."
    :named_for(_) => "No dish on my menu explains more finds than {dish.many}."
  }

  "{account(made.grounds)} {step}"
}

// What she says as she gives a point up. `other` is how she now reads the scrap behind it.
pub fn concession(point: Point, other: Reading) -> Text {
  match point {
    :lived(_) => "Although... it COULD have come from {source(other.story)} {other.place.at}."
    :named_for(dish) => "Although... eating {dish.many} isn't the same as LOVING them."
    else => "Although... it COULD have come from {source(other.story)}."
  }
}
