import ./playing { reply_to }

test "a plain week gives her a perfect score" {
  reply = reply_to(["2", "eat a fig", "skip", "reveal"])
  expect reply.contains("A1: Monday, a fig in the forest She was right about: figs.")
  expect reply.contains("1 of 1. A perfect score!")
}

test "the ending says how each dish got past her" {
  week = "eat a fig and a fern, sleep, eat a nut, sleep, eat an egg"
  reply = reply_to(["2", week, "skip", "dig monday", "dig tuesday", "reveal"], seed: 2)
  expect reply.contains("You never chose, whatever she says: shrews.")
  expect reply.contains("she blamed another dish: figs and nuts.")
  expect reply.contains("Too soft for her to find: ferns.")
  expect reply.contains("Still under the ground: eggs.")
  expect reply.contains("0 of 4. You fooled her completely!")
}
