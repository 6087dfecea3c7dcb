import ./playing { reply_to, transcript }

test "the week starts at the chosen animal's home" {
  expect reply_to(["spinosaurus"]).contains("=== Monday, day 1 of 7 === You wake up by the river.")
  expect reply_to([each("", "help", "9")]).starts_with("Which animal are you?")
}

test "a \"not\" before \"so I\" doesn't cost me my meal" {
  expect reply_to([
    "1",
    "I'm not hungry so I eat a fig",
    "I don't like fish so I eat a frog",
    "I don't eat so many nuts",
    "diary",
  ]).ends_with("Monday: a fig and a frog (with a beetle and a mushroom inside)")
}

test "I don't spend the week as an animal that I didn't choose" {
  expect reply_to(["Triceratops, not T. rex"]).starts_with("Which animal are you?")
  expect reply_to([each("tricerotops", "number 2")]) == reply_to(["2"])
}

test "a meal somewhere else takes a walk" {
  expect reply_to(["3", "eat 2 figs"])
    .starts_with("You find no figs by the river, so you stomp off to the forest. You eat 2 figs.")
}

test "an impossible belly is explained" {
  expect reply_to(["1", "eat a worm that ate a shark"]).contains("worms don't eat those")
}

test "a line that's not understood costs nothing" {
  expect reply_to(["1", "do a cartwheel"]).starts_with("ROAR!")
  expect reply_to(["1", "do a cartwheel", "eat pizza", "diary"]).ends_with("Monday: nothing")
}

test "the diary has every day's meals" {
  expect reply_to(["2", "eat a fern, sleep", "sleep, eat lots of nuts", "diary"])
    .ends_with("Monday: a fern Wednesday: heaps of nuts")
}

test "a day that's told as a story has just my own meals, and one night" {
  expect reply_to([
    "3",
    "the spinosaurus eats a clam",
    "a spinosaurus eats a clam",
    "I catch 3 clams and eat the clams",
    "eat a raptor's egg and a jelly fish",
    "I want to sleep so I can dream but I'm still hungry",
    "I dream of figs and sleep",
    "It's bedtime so I go to sleep",
    "diary",
  ]).ends_with("Monday: a clam, 3 clams, an egg and a jellyfish Tuesday: nothing")
}

test "sleep digests the day and starts the next" {
  reply = reply_to(["2", "eat ferns and a nut", "sleep"])
  expect reply.contains("No trace is left of the ferns. The dropping holds a nutshell.")
  expect reply.contains("Tuesday, day 2 of 7")
  expect reply_to(["2", "sleep"]).contains("No dinner, no dropping.")
}

test "\"next\" ends the day too" {
  expect reply_to(["2", "eat a nut", each("next", "Next day!")])
    == reply_to(["2", "eat a nut", "sleep"])
}

test "what's typed after Sunday's sleep is dropped" {
  week = "eat a nut, sleep, ".repeat(7)
  expect reply_to(["2", "{week}eat an egg, sleep"]) == reply_to(["2", week])
}

test "going to bed once costs one day, however often I say it" {
  line = each(
    "I go to bed and sleep",
    "go to bed and fall asleep",
    "I go to sleep. Goodnight!",
    "Time for bed. I go to sleep.",
  )
  expect reply_to(["1", "eat a fig", line]) == reply_to(["1", "eat a fig", "sleep"])
}

test "a meal between two sleeps makes them two nights" {
  expect reply_to([
    "1",
    "eat a fig",
    "I go to bed and sleep",
    "I eat a nut before bed, then sleep",
    "sleep, eat a fig, sleep",
    "Time for bed. I go to sleep.",
    "eat a berry",
    "go to bed and fall asleep",
    "eat a nut",
    "diary",
  ]).ends_with("Monday: a fig Tuesday: a nut Thursday: a fig Saturday: a berry Sunday: a nut")
}

// Only `meal` feeds me, and each of the first three says that I sleep.
table Sentence | text: Str {
  sleep        | "Sleep"
  bed          | "I go to bed and fall asleep"
  goodnight    | "Goodnight"
  meal         | "I eat a fig"
  walk         | "I go to the river"
  sight        | "I see a frog"
  refusal      | "I don't eat the nut"
  craving      | "I eat pizza"
  search       | "I eat a rock"
}

fn Sentence.is_sleep(self) -> Bool { self is :sleep | :bed | :goodnight }

test "a line has one night for each run of sleeps that no meal breaks" (said: List<Sentence>) {
  deeds = said.filter(one => one.is_sleep() or one is :meal).map(one => one.is_sleep())
  nights = deeds.chunks_by(is_sleep => is_sleep).count(run => run[0])
  line = said.map(one => "{one.text}.").join(" ")
  printed = transcript(["1", line])
  expect printed.count(row => row.starts_with("You curl up")) == min(nights, Day.all.size)
}
