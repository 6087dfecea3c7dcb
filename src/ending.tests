import ./playing { reply_to }

test "a plain week gives her a perfect score" {
  reply = reply_to(["2", "eat a fig", "skip", "reveal"])
  expect reply.contains("A1: Monday, a fig in the forest She was right about: figs.")
  expect reply.contains("1 of 1. A perfect score!")
}

test "the ending says how each dish got past her" {
  week = "eat a fig and a fern, sleep, eat a nut, sleep, eat an egg"
  reply = reply_to(["2", week, "skip", "dig monday", "dig tuesday", "reveal"], seed: 2)
  expect reply.contains("You never chose, whatever she says: shrews.")
  expect reply.contains("she blamed another dish: figs and nuts.")
  expect reply.contains("Too soft for her to find: ferns.")
  expect reply.contains("Still under the ground: eggs.")
  expect reply.contains("0 of 4. You fooled her completely!")
}

test "a true suggestion is listed as my word, and scores for her" {
  reply = reply_to(["1", "eat a frog that ate a snail", "skip", "I ate frogs", "reveal"])
  expect reply.contains("swamp She rightly took your word for: frogs. Dishes she found: 1 of 1.")
  expect reply.contains("A perfect score!")
}

test "a fib that's on her last menu is listed as one" {
  lines = ["6", "eat a fig", "sleep", "eat a shark", "skip", "suggest shrews", "challenge 8"]
  expect reply_to(lines + ["dig", "reveal"], seed: 6).contains(
    "She was right about: sharks. She fell for your fib about: shrews. "
      + "On her table, but she blamed another dish: figs. Dishes she found: 1 of 2."
  )
  expect not reply_to(lines + ["reveal"], seed: 6).contains("shrews")
}

test "a dish that she turned down and then found is her own work" {
  lines = ["2", "eat a fern and a berry", "sleep", "eat a frog that ate a beetle", "skip"]
  expect reply_to(lines + ["I ate beetles", "dig", "reveal"], seed: 4)
    .contains("You never chose, whatever she says: beetles.")
}

test "I haven't kept most of my secrets if she found half of my dishes" {
  expect reply_to(["1", "eat a fish that ate a snail", "skip", "I ate frogs", "reveal"])
    .contains("1 of 1. Not bad, for somebody who had only poop to go on.")
  expect reply_to(["1", "eat a fig and a fern", "skip", "reveal"]).contains("1 of 2. Not bad,")
  expect reply_to(["1", "eat a fig, a fern and a leaf", "skip", "reveal"])
    .contains("1 of 3. You kept most of your secrets.")
}

test "a week of soft food gives her nothing to claim, and fools her completely" {
  lines = [
    "1",
    "eat a worm that ate a shark",
    "eat ferns",
    "skip",
    "why 1",
    "I ate worms",
    "reveal",
  ]
  expect reply_to(lines[..3]).contains("(A T. rex eating salad? Well, nobody is looking.)")
  expect reply_to(lines[..4]).contains(
    "Dropping A: Smooth stone right through, without a single scrap. "
      + "PROFESSOR: No scraps, no claims. I am a scientist, not a fortune teller."
  )
  expect reply_to(lines[..5]).starts_with("PROFESSOR: I am making no such claim.")
  expect reply_to(lines[..6]).starts_with("PROFESSOR: Worms? Not one scrap on my table says so.")
  expect reply_to(lines).ends_with(
    "roamed the forest. Too soft for her to find: ferns and worms. Dishes she found: 0 of 2. "
      + "You fooled her completely! She wins a medal for it anyway. === THE END ==="
  )
}
