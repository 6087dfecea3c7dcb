// The storyteller's words for places, meals and droppings.
import ./digestion { Dropping, Meal }
import ./prose
import ./world { Food, Place }

pub table view(place: Place) -> Str {
  :forest  => "The trees are so tall that it's green and dim down here."
  :river   => "Cold water swirls around your ankles."
  :swamp   => "The mud goes blurp. It smells wonderful."
  :beach   => "Waves hiss over the sand, and something screeches overhead."
  :plains  => "The ground trembles with faraway herds."
  :volcano => "The rocks are warm, and the mountain grumbles."
}

table taste(food: Food) -> Str {
  :fern         => "The curly bits tickle your nose."
  :leaf         => "Munch, munch, munch."
  :flower       => "Now your breath smells lovely."
  :mushroom     => "Squeaky!"
  :seaweed      => "You slurp it up like salty spaghetti."
  :berry        => "Your tongue turns purple."
  :fig          => "Sticky, sweet and full of pips."
  :cone         => "It's like chewing a hairbrush."
  :lily         => "Pond water dribbles down your chin."
  :nut          => "CRACK!"
  :egg          => "You tiptoe away with yolk on your face."
  :worm         => "Wriggly all the way down."
  :jellyfish    => "Wobble, wobble, gulp. Your lips tingle."
  :beetle       => "Crispy outside, gooey inside."
  :snail        => "It wasn't much of a chase."
  :clam         => "Clack, crunch, slurp."
  :crab         => "Ow! Dinner pinched you first."
  :ammonite     => "A crunch, and then a lot of tentacles."
  :fish         => "Splash, snap, gulp!"
  :squid        => "You get ink on your teeth."
  :shark        => "That makes a change for the sharks."
  :frog         => "Your next burp says \"ribbit\"."
  :lizard       => "You save the tail for last."
  :turtle       => "Lunch that comes in its own bowl."
  :crocodile    => "Snap! You snapped first."
  :shrew        => "Small, furry and gone in one gulp."
  :bird         => "You sneeze a feather."
  :pterosaur    => "It's like eating an umbrella."
  :duckbill     => "HONK!"
  :triceratops  => "Mind the horns."
  :longneck     => "The neck alone takes all afternoon."
  :stegosaurus  => "Dinner comes with its own plates."
  :ankylosaurus => "It's like biting a castle."
  :raptor       => "Fast food!"
  :tyrannosaur  => "Nobody will ever believe you."
}

pub fn menu_at(place: Place) -> Text {
  "You could eat {prose.list(Food.all.filter(food => place.offers(food)).map(food => "{food.many}"), "or")}."
}

pub fn eating(meal: Meal) -> Text {
  var told = "You eat {meal.helping}. {taste(meal.mouthful.dish)}"
  inside = meal.mouthful.swallowed.map(food => "{food.one}")
  if not inside.is_empty() {
    told.add(" Your dinner had swallowed {inside.join(", which had swallowed ")}!")
  }

  told
}

// A meal in a few words, as in "3 fish (with a snail inside)".
pub fn summary(meal: Meal) -> Text {
  inside = meal.mouthful.swallowed.map(food => "{food.one}")
  if inside.is_empty() { meal.helping } else { "{meal.helping} (with {prose.list(inside)} inside)" }
}

pub fn digesting(dropping: Dropping) -> Text {
  soft = dropping.meals.flat_map(meal => meal.mouthful.foods()).filter(food => food.remnant is none)
  hard = dropping.scraps
    .chunks_by(scrap => scrap.remnant)
    .map(alike => prose.counted(alike.size, alike[0].remnant.noun))
  var told = "Gurgle, gurgle... PLOP!"
  if not soft.is_empty() {
    told.add(" No trace is left of the {prose.list(soft.map(food => "{food.many}"))}.")
  }

  if hard.is_empty() {
    "{told} There isn't one hard scrap in this dropping."
  } else {
    "{told} The dropping holds {prose.list(hard)}."
  }
}
