import ./playing { Asked, Small, game_after, reply_to, transcript }
import ./world { Food, Place }

type Typed = eat(Food) | eat_stuffed(Food, Food) | go(Place) | sleep | nonsense(Text)

fn Typed.line(self) -> Text {
  match self {
    :eat(dish) => "eat {dish.many}"
    :eat_stuffed(dish, prey) => "eat {dish.one} that ate {prey.one}"
    :go(place) => "go to {place.title}"
    :sleep => "sleep"
    :nonsense(text) => text
  }
}

test "every line gets a printable reply, and every game can be finished" (
  week: List<Typed>,
  questions: List<Asked>,
  seed: u8,
) {
  var game = Game(seed), lines: List<Text> = ["1"]
  lines.append(week.map(typed => typed.line()))
  lines.push("skip")
  lines.append(questions.map(asked => asked.line()))
  lines.push("reveal")
  for line in lines {
    if game.is_over() { return }
    rows = game.respond(line).lines
    expect rows.any(row => not row.is_blank())
    expect rows.all(row => not row.char_list().any(char => char.is_unsafe_to_print()))
  }

  expect game.is_over()
}

test "two different lives that leave the same fossil get the same lecture" {
  question =
    each("lecture", "scraps", "why 1", "challenge 1", "challenge 2", "I ate ferns", "I ate shrews")
  expect reply_to(["2", "eat figs, ferns and eggs", "skip", question])
    == reply_to(["1", "sleep, eat an egg and a shrew that ate a fig", "skip", question])
}

// Eats the dish with a belly that's full all the way down, so that chance adds nothing.
fn order_in_full(dish: Food) -> Text {
  prey = world.diet(dish).last() else return dish.one
  "{dish.one} that ate {order_in_full(prey)}"
}

test "she says the same whatever the days, the order, the soft food and the animal" (
  dishes: List<Food>,
  claims: List<Small>,
  suggested: List<Food>,
  seed: u8,
) {
  meals = dishes.map(dish => "eat {order_in_full(dish)}")
  plain = ["1", (meals + ["eat an egg"]).join(", "), "skip"]
  disguise = ["4", "eat a frog that ate a worm, sleep", "sleep, eat ferns"]
  other = disguise.map(line => "{line}") + ["eat an egg, {meals.reversed().join(", ")}", "skip"]
  var first = Game(1), second = Game(seed)
  for line in plain { _ = first.respond(line) }
  for line in other { _ = second.respond(line) }

  questions = claims.flat_map(number => ["why {number}", "challenge {number}"])
  suggestions = (suggested + dishes + [Food.fern, Food.frog]).map(dish => "I ate {dish.many}")
  for line in questions + suggestions + questions + ["lecture", "scraps", "undo", "undo"] {
    expect first.respond(line).lines == second.respond(line).lines
  }
}

test "quit ends the game at any stage" {
  lines = ["1", "eat a fig", "skip"]
  var game = Game(1)
  for line in lines[..each(0..=3)] { _ = game.respond(line) }
  expect not game.is_over()
  _ = game.respond("Quit!")
  expect game.is_over()
}

test "the game asks until I've chosen one animal, and says nothing after I quit" {
  lines = ["Triceratops, not T. rex", "9", "I want to be a tricerotops", "look", "help", "quit"]
  expect reply_to(lines[..each(1, 2)]).starts_with("Which animal are you?")
  expect reply_to(lines[..3]).starts_with("You are a young Triceratops, and you are HUNGRY.")
  expect reply_to(lines[..4]).starts_with("You are on the plains. The ground trembles")
  expect reply_to(lines[..5]).starts_with("Type where you wander and what you eat, like this:")
  expect reply_to(lines) == "The mud closes over your footprints. Goodbye!"
  expect transcript(lines + ["look"]) == transcript(lines)
}

test "a made-up animal that never finds a meal ends the game with the week" {
  lines = [
    "a dragon", "eat pizza", "eat a rock", "eat", "do a cartwheel", "next", "skip it", "skip",
  ]
  for at, opening in [
    "You are a young Dragon,",
    "Sorry, no \"pizza\" for another hundred million years.",
    "You sniff about, but find no \"rock\" to eat. You could eat ferns, leaves,",
    "Eat what? You could eat ferns, leaves,",
    "ROAR! Nothing much happens.",
    "You curl up with a rumbling tummy. No dinner, no dropping. === Tuesday",
    "ROAR! Nothing much happens.",
  ] {
    expect reply_to(lines[..at + 1]).starts_with(opening)
  }

  expect reply_to(lines).ends_with("Next time, have some dinner!")
  expect transcript(lines + ["dig"]) == transcript(lines)
}

const other_talk = "well day fish is that tell what have you lunch not nearly a1 good work"

// The command with a word put in at each place, and in place of each of its words.
fn near_misses(command: Str) -> List<Text> {
  words = command.words().map(word => "{word}")
  var lines = List<Text>()
  for other in other_talk.words() {
    for at in 0..=words.size {
      before = "{words[..at].join(" ")} {other}"
      lines.push("{before} {words[at..].join(" ")}")
      if at < words.size { lines.push("{before} {words[at + 1..].join(" ")}") }
    }
  }

  lines
}

test "the week is skipped just when a line says that and no more" {
  command = each(
    "skip",
    "skip week",
    "skip the rest",
    "SKIP the rest of the week!",
    "skip the rest of my week please",
  )
  expect game_after(["1", "eat a fig", command]).stage is :arguing(_)
  for line in near_misses(command) + ["{command}?"] {
    expect game_after(["1", "eat a fig", line]).stage is :living(_)
  }
}

test "skipping the rest of the day doesn't cost me the week" {
  line = each("skip the rest of the day", "skip the rest of the fish")
  expect reply_to(["1", line, "look"]).starts_with("You are in the forest.")
}

test "the truth is revealed just when a line says that and no more" {
  command = each("reveal", "REVEAL the truth!", "please reveal it now", "truth", "done", "I'm done")
  expect game_after(["1", "eat a fig", "skip", command]).is_over()
  for line in near_misses(command) + ["{command}?"] {
    expect not game_after(["1", "eat a fig", "skip", line]).is_over()
  }
}

test "praising the professor doesn't end the game" {
  line = each("Well done!", "is that the truth?")
  expect reply_to(["1", "eat a fig", "skip", line]).starts_with("She peers at you")
}

test "a step is taken back just when a line says that and no more" {
  command = each("undo", "take it back", "take that back", "I take that back!")
  lines = ["1", "eat a fig", "skip", "I ate shrews"]
  for line in ["{command}", "OK, please {command} now"] {
    expect reply_to(lines[..] + [line[..]]).starts_with("You take back the shrews.")
  }

  // A "that" in place of "it", or beside it, says no more.
  same = ["undo that", "take that back", "take that it back", "take it that back", command]
  for line in near_misses(command) + ["{command}?", "don't {command}", "{command} all"] {
    expect reply_to(lines[..] + [line[..]]).starts_with("You take back") == same.has(line.trim())
  }
}
