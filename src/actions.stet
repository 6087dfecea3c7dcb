// What a line can have the animal do.
import ./vocabulary { Amount }
import ./world { Food, Place }

// `swallowed` is what the player says was inside the dish, outermost first.
pub data Order { dish: Food, amount: Amount = :one, swallowed: List<Food> = [] }

pub type Action =
  | go(Place)
  | eat(Order)
  | spot(Order)        // The food was mentioned, but not as a meal.
  | crave(Text)        // It's a food from our own time.
  | search_for(Text?)  // The player wants to eat, but named no food that the game knows.
  | sleep
