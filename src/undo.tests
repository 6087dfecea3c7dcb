// Taking a step back, as the player sees it.
import ./playing { Asked, fish_supper, game_after, reply_to, transcript }

const nothing_to_take_back = "PROFESSOR: Take back what? Every word of this lecture is my own."
const how_to_undo = "UNDO, by itself, takes back your last challenge or dish. A dig stays dug."
const hmph = "PROFESSOR: Hmph. I never believed a word of it. "

test "the help says how to take a step back" {
  expect transcript(fish_supper).has("  UNDO         take back your last challenge or dish")
  expect reply_to(fish_supper[..] + ["help"]).contains("last challenge or dish TRACE A1")
}

test "a fib can be taken back, and the ending doesn't count it" {
  lines = fish_supper[..] + ["I ate frogs", "undo"]
  expect reply_to(lines)
    == "You take back the frogs. {hmph}PROFESSOR: Ahem. Kindly cross out: x It ate frogs (7) "
      + "PROFESSOR: The menu: fish. That explains both scraps."
  expect reply_to(lines + ["scraps"]).ends_with("(from a snail inside a fish, she says)")
  expect reply_to(lines + ["reveal"])
    .contains("river She was right about: fish. Dishes she found: 1 of 1.")
}

test "a challenge can be taken back, and the claims return with their numbers" {
  week = ["1", "eat a fish that ate a snail", "sleep", "eat a fig", "skip"]
  expect reply_to(week + ["undo"]) == nothing_to_take_back

  lines = week[..] + ["undo", "dig", "challenge 7", "take it back"]
  expect reply_to(lines)
    == "You take back your challenge to claim 7. {hmph}PROFESSOR: Ahem. Kindly cross out: "
      + "x It ate shrews (9) x It swallowed figs only by accident (10) "
      + "PROFESSOR: What I meant to say, of course, is: "
      + "7. It ate figs. I'd bet my hat on it. [B1: fig seed] "
      + "8. It was a gentle soul who loved plants. [B1: fig seed] "
      + "PROFESSOR: The menu: figs and fish. That explains all 3 scraps."
  expect reply_to(lines + ["lecture"]) == reply_to(week + ["dig", "lecture"])
  expect reply_to(lines + ["undo"]) == nothing_to_take_back
}

test "a denied favorite can be her favorite again" {
  expect reply_to(["2", "eat a fig", "eat a nut", "skip", "challenge 7", "I take that back!"])
    == "You take back your challenge to claim 7. {hmph}"
      + "PROFESSOR: Just as I suspected all along! Furthermore: "
      + "7. It loved shrews best, so I name it Snatchosaurus plopi. [A1: fig seed] "
      + "PROFESSOR: The menu: shrews. That explains both scraps."
}

const one_pebbly_scale = ["1", "eat a triceratops that ate ferns", "skip"]

test "each dish on a line is a step of its own" {
  lines = one_pebbly_scale[..] + ["I ate a triceratops and a longneck", "undo", "undo", "undo"]
  (first, second) = (reply_to(lines[..5]), reply_to(lines[..6]))
  expect first.starts_with("You take back the longnecks.") and first.contains("menu: Triceratops.")
  expect second.starts_with("You take back the Triceratops.")
    and second.contains("menu: duckbills.")
  expect reply_to(lines) == nothing_to_take_back
}

test "a dish that I said twice is still my word after I take back the second time" {
  lines = one_pebbly_scale[..] + ["I ate a triceratops", "I ate a longneck", "I ate a triceratops"]
  expect reply_to(lines + ["undo"]).contains("The menu: longnecks.")
  expect reply_to(lines + ["undo", "undo", "reveal"])
    .contains("She rightly took your word for: Triceratops.")
}

test "what she refused, or didn't follow, is no step" {
  lines = fish_supper[..] + ["how about frogs?", "I ate sharks", "challenge 3", "can I undo that?"]
  expect reply_to(lines) == how_to_undo
  expect reply_to(lines + ["undo"]).starts_with("You take back the frogs.")
}

test "a dig isn't taken back with the step before it" {
  lines = ["2", "eat a fig", "sleep", "eat an egg", "skip", "I ate shrews", "dig", "undo"]
  expect reply_to(lines).starts_with("You take back the shrews.")
  expect reply_to(lines).ends_with("The menu: figs and eggs. That explains both scraps.")
}

test "asking to take something back doesn't do it again" {
  week = ["1", "eat a fig", "sleep", "eat a nut", "sleep", "eat an egg", "skip", "challenge 5"]
  line = each(
    "undo the dig",
    "undo challenge 1",
    "take back my challenge to claim 1",
    "oops, undo",
    "undo, I ate figs",
    "undo everything",
  )
  expect reply_to(week + [line]) == how_to_undo
  for next in ["take it back", "reveal"] {
    expect reply_to(week + [line, next]) == reply_to(week + [next])
  }
}

const undo_frames = [
  "undo _",
  "_, UNDO!",
  "oops, undo? _",
  "don't undo _",
  "take back _",
  "take _ back",
  "_. I take it all back",
  "take _, and put it back",
]

test "whatever else a line about undoing asks for, it only says how UNDO works" (
  earlier: List<Asked>,
  asked: Asked,
) {
  if asked is :undo | :nonsense(_) { return }
  var game = game_after(["1", "eat a fig, sleep, eat a fish that ate a snail", "skip"])
  for one in earlier.filter(one => one is not :nonsense(_)) { _ = game.respond(one.line()) }
  for frame in undo_frames {
    var told = copy game, untold = copy game
    expect told.respond(frame.replace("_", asked.line())).lines
      == ["", "UNDO, by itself, takes back your last challenge or dish. A dig stays dug.", ""]
    for line in ["lecture", "scraps", "undo", "dig"] {
      expect told.respond(line).lines == untold.respond(line).lines
    }
  }
}

test "nothing is taken back during the week" {
  lines = ["1", "eat a fig", each("undo", "take it back", "take that back")]
  expect reply_to(lines).starts_with("ROAR! Nothing much happens.")
  expect reply_to(lines + ["diary"]).ends_with("Monday: a fig")
}
