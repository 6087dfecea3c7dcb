import ./playing { reply_to }
import ./reading { eats, ends_day, spots }

test "one line can wander, eat and sleep" {
  expect actions_in("I stomp to the river and eat 3 fish, some figs and a crab. Then I go to bed!")
    == [:go(:river), eats(:fish, :counted(3)), eats(:fig, :several), eats(:crab), :sleep]
}

test "the animal gets to a place before it eats there" {
  expect actions_in("eat lots of clams at the beach") == [:go(:beach), eats(:clam, :heaps)]
}

test "a food by itself is a meal" {
  expect actions_in("big juicy berries") == [eats(:berry, :several)]
  expect actions_in("go to the swamp, a frog for lunch") == [:go(:swamp), eats(:frog)]
}

test "a list of foods is eaten, with any small talk after it" {
  opening = each("", "I eat ")
  ending = each(
    "",
    " please",
    " for lunch",
    " for me",
    " as well",
    " right now",
    " quickly",
    " under a tall tree",
    " yum",
    " after that",
  )
  for food in Food.all {
    expect actions_in("{opening}2 frogs and {food.one}{ending}")
      == [eats(:frog, :counted(2)), eats(food)]
  }
}

test "every number below twenty counts the same in words as in digits" {
  names = "zero one two three four five six seven eight nine ten eleven twelve thirteen fourteen "
    + "fifteen sixteen seventeen eighteen nineteen"
  frame = each("eat _ fish", "_ frogs", "a fig and _ big nuts", "_ raptors chase me", "eat _")
  for number, name in names.words().list() {
    expect actions_in(frame.replace("_", name)) == actions_in(frame.replace("_", "{number}"))
  }
}

test "twelve fish aren't one fish" {
  reply = reply_to(["1", "eat twelve fish", "eat nineteen snails", "diary"])
  expect reply.contains("Monday: 12 fish") and reply.contains(" and 19 snails")
}

test "an animal may say whose eggs they are, and a plant whose leaves, and the rest are meals" {
  for food in Food.all.filter(food => food is not :egg | :leaf) {
    (described, listed) = if food.is_plant { (Food.leaf, Food.egg) } else { (Food.egg, Food.leaf) }
    for owner in ["{food.name}", "{food.name}'s", "{food.name}’s", "{food.name}s'"] {
      expect actions_in("eat the {owner} {described.many}") == [eats(described, :several)]
    }

    expect actions_in("eat {food.name} {listed.many}") == [eats(food), eats(listed, :several)]
  }
}

test "a raptor's egg is only an egg, and a raptor that leaves is no salad" {
  expect reply_to(["1", "eat a raptor's egg"]) == reply_to(["1", "eat an egg"])
  expect reply_to(["1", "the raptor leaves"]) == reply_to(["1", "I see a raptor"])
}

test "a dinosaur that's called by a food's name is that food" {
  food = each(Food.raptor, Food.triceratops, Food.tyrannosaur)
  expect actions_in("eat a dinosaur called {food.one}") == [eats(food)]
}

test "a meal that the game doesn't have is noticed" {
  expect actions_in("eat ice cream") == [:crave("ice cream")]
  expect actions_in("eat a big rock") == [:search_for("rock")]
  expect actions_in("eat a fig and a rock") == [eats(:fig), :search_for("rock")]
  expect actions_in("eat") == [:search_for(none)]
  expect actions_in("have a nap") == [:sleep]
}

test "a food that's only mentioned isn't eaten" {
  expect actions_in("run away from a T. rex and a raptor") == [spots(:tyrannosaur), spots(:raptor)]
  expect actions_in("eat a fern beside a duckbill") == [eats(:fern), spots(:duckbill)]
  expect actions_in("eat the bird that is near a raptor") == [eats(:bird), spots(:raptor)]
  expect actions_in("my raptor eats a lizard") == [eats(:lizard)]
  expect actions_in("eat a bird and its eggs") == [eats(:bird), eats(:egg, :several)]
  expect actions_in("eat turtle eggs") == [eats(:egg, :several)]
}

test "no food is eaten for being pointed out, talked about or slept on" {
  frame = each(
    "I'm _",
    "I am _",
    "it's _",
    "that's _",
    "Look, _!",
    "Help! _!",
    "Run! _!",
    "Wow, _",
    "hello, _",
    "_ is nice",
    "_ was here",
    "eat a rock, I'm _",
    "sleep on _",
    "I nap with _",
    "I am a bit scared of _",
    "I'm a little bit like _",
    "I see _ and walk a bit",
  )
  for food in Food.all {
    actions = actions_in(frame.replace("_", food.one))
    expect actions.has(spots(food)) and not actions.any(action => action is :eat(_))
  }
}

test "saying who I am, or what I see, isn't a meal" {
  line =
    each("I'm a T. rex", "Look, a raptor!", "I am a bit scared of a raptor", "the figs are high")
  expect reply_to(["1", line, "diary"]).ends_with("Monday: nothing")
  expect reply_to(["1", "sleep on a fern"]).contains("No dinner, no dropping.")
}

test "a food is still eaten beside such words" {
  frame = each(
    "I'm eating _",
    "I'm hungry, _",
    "it's _ for lunch",
    "yum, _",
    "Look, _! Eat it",
    "_ that is big",
    "_ before bed",
    "sleep, _",
    "I bit _",
    "a bit of _",
  )
  for food in Food.all {
    expect actions_in(frame.replace("_", food.one)).count(action => action == eats(food)) == 1
  }
}

test "wanting to do something isn't eating" {
  expect actions_in("I want to go to the beach") == [:go(:beach)]
  expect actions_in("I want to see a raptor") == [spots(:raptor)]
  expect actions_in(each("I want a raptor", "I want to eat a raptor")) == [eats(:raptor)]
}

test "what the player refuses isn't done" {
  expect actions_in("don't eat the fish and the crab") == [spots(:fish), spots(:crab)]
  expect actions_in("eat a fish but not a crab") == [eats(:fish), spots(:crab)]
  expect actions_in("eat 0 fish") == [spots(:fish)]
  expect actions_in("I won't go to the swamp and I won't sleep").is_empty()
}

test "no clause eats a food that it doesn't name" (clause: List<Token>) {
  var reader = Reader {}
  reader.read_clause(clause)
  for entry in reader.entries {
    if entry.action is :eat(order) {
      expect clause.any(token => token.meaning is :food(dish, _) and dish == order.dish)
    }
  }
}

test "\"so I\" is read as \", so I\" is, whatever is on each side" {
  reason = each(
    "I'm not hungry",
    "I don't like fish",
    "I won't go to the beach",
    "I eat a nut",
    "I see a frog",
    "I hide near a fern",
    "I see a fish that ate a snail",
    "a raptor chases me",
    "I go to bed",
  )
  for deed in [
    "I eat a fig", "I'll eat a fig", "I'm eating a fig", "I've eaten a fig", "I'd like a fig",
    "I eat it", "I eat him", "I don't eat a fig", "I go to the swamp", "I sleep", "I can sleep",
  ] {
    expect actions_in("{reason} so {deed}") == actions_in("{reason}, so {deed}")
  }
}

test "any other \"so\" ends no clause" {
  expect actions_in("I don't eat so many nuts") == [:spot(Order { dish: :nut, amount: :heaps })]
}

test "the two lists of words for \"I\" differ" {
  expect ends_day(each("we sleep", "let's sleep")) and not ends_day(each("I'd sleep", "I've slept"))
  expect actions_in("I'm not hungry so I'd eat a fig") == [eats(:fig)]
  expect actions_in("I'm not hungry so we eat a fig") == [spots(:fig)]
}
