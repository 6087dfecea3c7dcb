import ./playing { reply_to, transcript }

// Monday leaves a fig seed and Tuesday a nutshell. Either may be dug up first.
const fruit_and_nut = "eat a fig, sleep, eat a nut"

test "the week ends in a lecture on the first dropping" {
  reply = reply_to(["2", "eat ferns and a fig", "skip"])
  expect reply.contains("Dropping A: A1 a fig seed") and reply.contains("1. It ate figs.")
  expect not reply[reply.find_bytes("years later") else panic("no museum")..].contains("fern")
}

test "a week without food leaves nothing to study" {
  expect reply_to(["2", "skip"]).contains("you never ate a thing")
}

test "digging makes her reconsider, until there's nothing left to dig" {
  expect reply_to(["2", fruit_and_nut, "skip", "dig"])
    .contains("The menu: shrews. That explains both")
  expect reply_to(["2", fruit_and_nut, "skip", "dig", "dig"])
    .starts_with("(Every dropping has been")
  expect reply_to(["2", fruit_and_nut, "skip", "dig friday"])
    .starts_with("You ate nothing on Friday")
  expect reply_to(["2", "eat a fig", "skip", "dig monday"]).contains("already on her table")
}

test "only the dropping that I ask for is dug up" {
  week = "eat a fig, sleep, eat a nut, sleep, eat an egg, sleep, eat a clam"
  expect reply_to(["2", week, "skip", "dig Friday's dropping"])
    .starts_with("You ate nothing on Friday")
  expect not reply_to(["2", week, "skip", "don't dig"]).contains("Dropping B")
}

test "an unclear or refused dig leaves a dropping buried to the end" {
  week = ["2", "eat a fig and a fern, sleep, eat a nut, sleep, eat an egg", "skip"]
  lines = week[..] + ["dig friday", "dig toosday", "don't dig", "dig monday", "dig tues", "reveal?"]
  for at, opening in [
    "You ate nothing on Friday, so there's no dropping to find. (2 droppings are still buried.)",
    "She peers at you",
    "She peers at you",
    "Dropping B: B1 a fig seed (from a fig inside a shrew, she says)",
    "Tuesday's dropping is already on her table. (One dropping is still buried.)",
    "She peers at you",
  ] {
    expect reply_to(lines[..at + 4], seed: 2).starts_with(opening)
  }

  expect reply_to(lines + ["I'm done"], seed: 2).contains(
    "You never chose, whatever she says: shrews. "
      + "On her table, but she blamed another dish: figs and nuts. "
      + "Too soft for her to find: ferns. Still under the ground: eggs. Dishes she found: 0 of 4."
  )
}

test "a scrap is traced to its meal" {
  expect reply_to(["2", "sleep, eat 2 birds that ate berries", "skip", "trace a1"]).ends_with(
    "A1 was part of a berry. It went down on Tuesday, when you ate 2 birds (with a berry inside) on the volcano."
  )
  expect reply_to(["2", "eat a fig", "skip", each("trace a2", "trace b1")])
    .starts_with("Which scrap?")
}

test "like scraps from different meals are each traced to their own" {
  lines = [
    "1",
    "eat a snail that ate a leaf",
    "go to the river and eat 2 frogs that ate a snail that ate a leaf",
    "skip",
  ]
  expect reply_to(lines).contains("A1-A2 2 spiral shells (from a snail, she says)")
  expect reply_to(lines + ["trace a1"]).ends_with("ate a snail (with a leaf inside) in the swamp.")
  expect reply_to(lines + ["a2"])
    .ends_with("ate 2 frogs (with a snail and a leaf inside) by the river.")
  expect reply_to(lines + ["trace a3"]).starts_with("Which scrap?")
  expect reply_to(lines + ["diary"])
    .ends_with("Monday: a snail (with a leaf inside) and 2 frogs (with a snail and a leaf inside)")
}

test "she names the scrap behind a claim" {
  expect reply_to(["2", "eat a fig", "skip", "why 3"])
    .starts_with("PROFESSOR: It lived in the forest. Look at scrap A1, a fig seed.")
}

// Her claims cite A1 and A3. A2 is the second fig seed.
const two_figs_and_a_nut = ["1", "eat a fig", "eat a fig", "eat a nut", "skip"]

test "she says how she reads a scrap that no claim cites" {
  expect reply_to(two_figs_and_a_nut + ["why a2"])
    == "PROFESSOR: Look at scrap A2, a fig seed. It came from a fig inside a shrew."
  expect reply_to(two_figs_and_a_nut + ["why a9"]).contains("I am making no such claim.")
}

test "a challenge can win her over" {
  expect reply_to(["2", fruit_and_nut, "skip", "dig", "I never ate shrews"])
    .contains("The menu: figs and nuts.")
}

test "a challenge can fail" {
  expect reply_to(["2", "eat an egg", "skip", "challenge 1"])
    .contains("Nothing else explains scrap A1, a speckled eggshell.")
}

test "only a standing claim can be challenged" {
  line = each("challenge 1", "challenge 0", "why 99", "challenge fish")
  expect reply_to(["2", "eat a fig", "skip", "challenge 1", line]).contains("no such claim")
}

test "she remembers crossing a claim out" {
  expect reply_to(["2", "eat a fig", "skip", "why a1", "1", "1"])
    .contains("I crossed that one out!")
}

test "she reconsiders the claim that I deny, and no other" {
  meals = "eat an egg, a fig and a fish that ate a worm"
  line = each("I didn't eat 3 fish", "I ate eggs, not fish", "I never ate river fish")
  expect reply_to(["2", meals, "skip", line]).contains("You doubt me? It ate fish!")
}

test "a challenge to a scrap that no claim cites is to the dish that she blames it on" {
  reply = reply_to(two_figs_and_a_nut + ["challenge a2"])
  expect reply.starts_with("PROFESSOR: You doubt me? It ate shrews! Look at scrap A1, a fig seed.")
  expect reply.ends_with("The menu: figs and nuts. That explains all 3 scraps.")
}

test "an egg from the beach could be from anywhere that eggs are found" {
  lines = [
    "1", "go to the beach", "eat an egg", "skip", "challenge plains", "challenge 6", "challenge 7",
  ]
  expect reply_to(lines[..5]).ends_with(
    "Although... it COULD have come from an egg at the beach. PROFESSOR: Ahem. Kindly cross out: "
      + "x It lived on the plains (3) PROFESSOR: What I meant to say, of course, is: "
      + "6. It lived at the beach. [A1: speckled eggshell] "
      + "PROFESSOR: The menu: eggs. That explains our one and only scrap."
  )
  expect reply_to(lines[..6]).contains("7. It lived on the volcano.")
  expect reply_to(lines).contains("from an egg on the plains.")
  expect reply_to(lines).contains("3. It lived on the plains.")
}

test "denying the river doesn't cost me my fish" {
  lines = [
    "3", "go to the beach", "eat a fish", "skip", "challenge river", "challenge swamp", "why 7",
  ]
  expect reply_to(lines[..5]).contains("it COULD have come from a fish in the swamp.")
  expect reply_to(lines[..6]).contains("The menu: fish.")
  expect reply_to(lines)
    == "PROFESSOR: It lived at the beach. Look at scrap A1, a shiny scale. It came from a fish. "
      + "And where does one find fish? At the beach!"
}

test "a dish with no place left goes off her menu" {
  lines = ["1", "eat an ammonite", "skip", "challenge swamp", "challenge river"]
  expect reply_to(lines[..4]).contains("it COULD have come from a snail by the river.")
  expect reply_to(lines).contains("it COULD have come from an ammonite at the beach.")
  expect reply_to(lines).contains("The menu: ammonites.")
}

test "she stands firm on the only place where a scrap could be from" {
  expect reply_to(["1", "eat a fig", "eat a shark", "skip", "challenge forest"], seed: 2)
    .ends_with("No! Nothing else explains scrap A1, a fig seed. I stand by every word.")
}

test "one shark's scale doesn't make her sure that I loved sharks" {
  lines = ["1", "eat a fig", "eat a shark", "skip", "challenge 7", "challenge 8"]
  expect reply_to(lines[..5], seed: 2).ends_with(
    "Although... eating figs isn't the same as LOVING them. PROFESSOR: Ahem. Kindly cross out: "
      + "x It loved figs best, so I name it Ficusaurus plopi (7) "
      + "PROFESSOR: What I meant to say, of course, is: "
      + "8. It loved sharks best, so I name it Chompodon plopi. [A2: sandpapery scale] "
      + "PROFESSOR: The menu: figs and sharks. That explains both scraps."
  )
  expect reply_to(lines, seed: 2).ends_with(
    "No dish on my menu explains more finds than sharks. She polishes her glasses and looks again. "
      + "PROFESSOR: Although... eating sharks isn't the same as LOVING them. "
      + "PROFESSOR: Ahem. Kindly cross out: x It loved sharks best, so I name it Chompodon plopi (8) "
      + "PROFESSOR: The menu: figs and sharks. That explains both scraps."
  )
}

test "her favorite can be denied in words, but only if it's her favorite" {
  week = ["1", "eat a fig", "eat a shark", "skip"]
  expect reply_to(week + ["I didn't love figs"], seed: 2)
    == reply_to(week + ["challenge 7"], seed: 2)
  expect reply_to(week + ["I didn't love sharks"], seed: 2).contains("I am making no such claim.")
  expect reply_to(week + ["I didn't love figs", "challenge loved figs"], seed: 2)
    == "PROFESSOR: I am making no such claim. Ask for my LECTURE, and I'll repeat it."
}

test "her second favorite isn't said to have the most finds" {
  lines = ["1", "eat a fish that ate a snail and an egg", "skip", "challenge 7", "why 8"]
  expect reply_to(lines).starts_with("PROFESSOR: It loved eggs best")
  expect not reply_to(lines).contains("more finds")
}

test "she takes up a dish that a scrap could be from" {
  reply = reply_to(["1", "eat a frog that ate a snail", "skip", "I ate a frog that ate a snail"])
  expect reply.starts_with(
    "She polishes her glasses and looks again. PROFESSOR: Frogs? I was just about to say so! "
      + "Look at scrap A1, a spiral shell. It came from a snail inside a frog. "
      + "PROFESSOR: Ahem. Kindly cross out: x It ate snails (1) "
  )
  expect reply.ends_with("The menu: frogs. That explains our one and only scrap.")
}

test "she turns down a dish that no scrap on her table could be from, and forgets it" {
  week = ["2", "eat a fern and a berry", "sleep", "eat a frog that ate a beetle", "skip"]
  (line, name) =
    each(("I ate ferns", "Ferns"), ("maybe it ate frogs", "Frogs"), ("suggest lizards", "Lizards"))
  expect reply_to(week + [line], seed: 4)
    == "PROFESSOR: {name}? Not one scrap on my table says so. Bring me evidence!"
  expect reply_to(week + [line, "dig"], seed: 4).contains("The menu: berries and beetles.")
}

test "she asks which dish, and the help says how to name one" {
  expect reply_to(["2", "eat a fig", "skip", each("I ate pizza", "suggest")])
    == "PROFESSOR: Which dish? Name one, as in I ATE EGGS."
  expect reply_to(["2", "eat a fig", "skip", "help"])
    .contains("is wrong I ATE EGGS tell her about a dish that she missed (or fib!) UNDO take")
}

const two_dinosaurs = [
  "1",
  "eat a triceratops and a duckbill",
  "skip",
  "No, I ate a Triceratops and a duckbill!",
]

test "she takes several dishes in turn" {
  reply = reply_to(two_dinosaurs, seed: 6)
  expect reply.contains(
    "The menu: Triceratops. That explains both scraps. She polishes her glasses and looks again. "
      + "PROFESSOR: Duckbills? I was just about to say so! Look at scrap A1, a pebbly scale."
  )
  expect reply.ends_with("The menu: duckbills and Triceratops. That explains both scraps.")
}

test "like scraps that she reads differently each have their own line, reason and challenge" {
  expect reply_to(two_dinosaurs + ["scraps"], seed: 6)
    == "Dropping A: A1 a pebbly scale (from a duckbill, she says) "
      + "A2 a pebbly scale (from a Triceratops, she says)"
  expect reply_to(two_dinosaurs + ["why a2"], seed: 6)
    .starts_with("PROFESSOR: It ate Triceratops. Look at scrap A2, a pebbly scale.")
  expect reply_to(two_dinosaurs + ["challenge a2"], seed: 6)
    .starts_with("PROFESSOR: You doubt me? It ate Triceratops!")
}

test "a dig makes room for the suggestion that a newer one pushed out" {
  week = ["1", "eat a triceratops", "sleep", "eat a longneck", "skip"]
  lines = week[..] + ["it ate Triceratops", "what about longnecks?", "dig", "scraps"]
  expect reply_to(lines[..7], seed: 6).contains("The menu: longnecks.")
  expect reply_to(lines[..8], seed: 6).contains("The menu: Triceratops and longnecks.")
  expect reply_to(lines, seed: 6)
    == "Dropping A: A1 a pebbly scale (from a Triceratops, she says) "
      + "Dropping B: B1 a pebbly scale (from a longneck, she says)"
}

test "a challenge and a suggestion can each overrule the other" {
  lines = [
    "2",
    "eat a fig and a nut",
    "skip",
    "I ate figs",
    "I ate nuts",
    "challenge figs",
    "I ate figs",
  ]
  for at, menu in ["figs and shrews", "figs and nuts", "nuts and shrews", "figs and nuts"] {
    expect reply_to(lines[..at + 4]).ends_with("The menu: {menu}. That explains both scraps.")
  }
}

test "she accepts a dish that she already had, but not as her favorite again" {
  lines = ["1", "eat a fig", "eat a shark", "skip", "I didn't love figs", "I ate figs"]
  expect reply_to(lines, seed: 2).ends_with(
    "Figs? I was just about to say so! Look at scrap A1, a fig seed. It came from a fig. "
      + "PROFESSOR: I need not change a single word. "
      + "PROFESSOR: The menu: figs and sharks. That explains both scraps."
  )
  expect reply_to(lines + ["I ate sharks, not figs"], seed: 2)
    .starts_with("PROFESSOR: You doubt me? It ate figs!")
}

test "an argument in plain words goes as the commands do" {
  week = ["1", "eat a fig and an egg", "skip", "I didn't love it"]
  expect reply_to(week) == "PROFESSOR: Which claim? Give me its number, as in WHY 1 or CHALLENGE 1."

  in_words = week[..] + [
    "figs",
    "how about 3",
    "Look, I ate shrews",
    "No, what about a shrew with a fig inside?",
    "I ate figs, not shrews",
  ]
  expect transcript(in_words)
    == transcript(week + ["challenge 7", "why 3", "scraps", "I ate shrews", "challenge 9"])
  expect reply_to(in_words).ends_with("The menu: figs and eggs. That explains both scraps.")
}
