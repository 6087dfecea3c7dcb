fn eats(dish: Food, amount: Amount = :one) -> Action { :eat(Order { dish, amount }) }
fn spots(dish: Food) -> Action { :spot(Order { dish }) }

test "one line can wander, eat and sleep" {
  expect actions_in("I stomp to the river and eat 3 fish, some figs and a crab. Then I go to bed!")
    == [:go(:river), eats(:fish, :counted(3)), eats(:fig, :several), eats(:crab), :sleep]
}

test "the animal gets to a place before it eats there" {
  expect actions_in("eat lots of clams at the beach") == [:go(:beach), eats(:clam, :heaps)]
}

test "a food by itself is a meal" {
  expect actions_in("big juicy berries") == [eats(:berry, :several)]
  expect actions_in("go to the swamp, a frog for lunch") == [:go(:swamp), eats(:frog)]
}

test "a food that's only mentioned isn't eaten" {
  expect actions_in("run away from a T. rex and a raptor") == [spots(:tyrannosaur), spots(:raptor)]
  expect actions_in("eat a fern beside a duckbill") == [eats(:fern), spots(:duckbill)]
  expect actions_in("eat the bird that is near a raptor") == [eats(:bird), spots(:raptor)]
  expect actions_in("my raptor eats a lizard") == [eats(:lizard)]
  expect actions_in("eat turtle eggs") == [eats(:egg, :several)]
}

test "wanting to do something isn't eating" {
  expect actions_in("I want to go to the beach") == [:go(:beach)]
  expect actions_in("I want to see a raptor") == [spots(:raptor)]
  expect actions_in(each("I want a raptor", "I want to eat a raptor")) == [eats(:raptor)]
}

test "what the player refuses isn't done" {
  expect actions_in("don't eat the fish and the crab") == [spots(:fish), spots(:crab)]
  expect actions_in("eat a fish but not a crab") == [eats(:fish), spots(:crab)]
  expect actions_in("eat 0 fish") == [spots(:fish)]
  expect actions_in("I won't go to the swamp and I won't sleep").is_empty()
}

test "\"it\" is the food that came before" {
  expect actions_in("find a fish and eat it") == [eats(:fish)]
  expect actions_in("catch a fish and eat it") == [eats(:fish)]
  expect actions_in("look for a fig to eat") == [eats(:fig)]
}

test "the player can say what the prey had swallowed" {
  nested = Action.eat(Order { dish: :shark, swallowed: [:fish, :snail] })
  expect actions_in("eat a shark that ate a fish that ate a snail") == [nested]
  expect actions_in("a shark that ate a fish full of snails") == [nested]
  expect actions_in("eat a fig and then eat that crab") == [eats(:fig), eats(:crab)]
}

test "a meal that the game doesn't have is noticed" {
  expect actions_in("eat ice cream") == [:crave("ice cream")]
  expect actions_in("eat a big rock") == [:search_for("rock")]
  expect actions_in("eat a fig and a rock") == [eats(:fig), :search_for("rock")]
  expect actions_in("eat") == [:search_for(none)]
  expect actions_in("have a nap") == [:sleep]
}

test "no clause eats a food that it doesn't name" (clause: List<Word>) {
  var reader = Reader {}
  reader.read_clause(clause)
  for action in reader.actions {
    if action is :eat(order) {
      expect clause.any(word => word is :food(dish, _) and dish == order.dish)
    }
  }
}
