import ./actions { Order }
import ./playing { reply_to }
import ./reading { eats, ends_day }
import ./sentences { actions_in }

const bedtimes = [
  "sleep",
  "go to sleep",
  "go to bed",
  "went to bed",
  "fall asleep",
  "fell asleep",
  "slept",
  "take a nap",
  "have a long nap",
  "go back to sleep",
  "get into my bed",
  "want to sleep",
  "lie down for a snooze",
  "sleep under a tree",
  "sleep until morning",
  "go to the cave to sleep",
  "go to bed now",
]

test "my own sleep ends the day once, after everything else" {
  bedtime = bedtimes[each(0..bedtimes.size)]
  for opening in [
    "",
    "I ",
    "now I ",
    "I curl up and ",
    "eat a fig and ",
    "I get out of bed, then ",
    "a raptor roars so I ",
    "I'm tired so I ",
    "I see a frog swimming and eat it and ",
    "I yawned and ",
    "curled up and ",
    "walked home and ",
    "I roar like a lion and ",
    "I love figs so I ",
    "I love figs. ",
    "I love figs and I ",
    "I dance and ",
    "I look around and ",
    "I am tired and ",
    "I will eat a fig and ",
    "I am going to eat a fig and ",
    "I want to eat a fig and ",
    "I go to the beach and ",
    "I find a cave and ",
    "I close my eyes and ",
    "I lie under a tree and ",
    "I chase a frog and ",
    "eat a fig and a big rock and ",
    "I see a fig and eat it and ",
    "I watch the sunset and curl up and ",
    "Am I hungry? No, I ",
    "I'm hungry but I ",
  ] {
    actions = actions_in("{opening}{bedtime}")
    expect actions.last() == :sleep and actions.count(action => action is :sleep) == 1
  }
}

test "a story can go on after going to sleep, or lead up to it" {
  expect ends_day(
    each(
      "I brush my teeth and go to bed",
      "I go to sleep and dream of figs",
      "sleep and dream",
      "I love figs. Sleep. Eat a fish",
      "I see a frog. Sleep!",
    )
  )
}

test "sleep can be said without a verb, or after \"before\"" {
  expect actions_in(
    each("bed", "Bedtime!", "it's time for bed", "it is nap time", "zzz", "goodnight everyone")
  ) == [:sleep]
  opening = each("eat a fish", "find a fish and eat it")
  expect actions_in(
    "{opening} before {each("bed", "bedtime", "I go to sleep", "going to bed", "my nap")}"
  ) == [eats(:fish), :sleep]
}

test "sleep can be followed by its reason, or by the meal before it" {
  expect ends_day(each("I go to bed because I'm tired", "I sleep after my fish"))
  expect not ends_day("I go to bed after dark")
}

test "each way of going to sleep ends one day" {
  expect reply_to([
    "2",
    "eat a nut",
    "sleep",
    "I go to bed",
    "I fall asleep",
    "I take a nap",
    "goodnight",
    "eat a fish before bed",
    "diary",
  ]).ends_with("Monday: a nut Saturday: a fish (with a snail and a leaf inside) Sunday: nothing")
}

test "\"so I\" doesn't make two nights of one, or hide an objection to sleep" {
  (bedtime, link) = (bedtimes[each(0..bedtimes.size)], each(" so I", ", so I"))
  for reason in ["It's bedtime", "I want to sleep", "I want to sleep{link} yawn"] {
    expect actions_in("{reason}{link} {bedtime}").count(action => action is :sleep) == 1
  }

  expect ends_day("I {bedtime}{link} can dream")
  expect not ends_day("I {bedtime}{link} can dream but I'm still hungry")
}

test "a sleep that \"so I\" leads on to another is put off until then" {
  expect actions_in("It's bedtime so I go to the cave to sleep") == [:go(:volcano), :sleep]
  expect actions_in("I want to sleep so I eat a fig so I sleep") == [eats(:fig), :sleep]
}

const sleep_words = [
  "sleep", "sleeps", "slept", "asleep", "bed", "bedtime", "goodnight", "nap", "snooze", "zzz",
]

const sleep_mentions = [
  "I wake up from my _",
  "I get out of _",
  "I dream about _",
  "_ is boring",
  "after _ I eat a fig",
  "I eat a fig in _",
  "I eat a raptor that is _",
  "I go to the river _",
  "I look for a place to _",
  "I pretend to _",
  "I'm too hungry to _",
  "I will _ later",
  "I _ in the cave last night",
  "should I _",
  "I say _ to a frog",
  "I never eat before _",
  "I want to eat before _",
  "before _, I eat a fig",
  "I go to my _ of ferns",
  "I make a nest and a _",
  "I don't want to lie down and _",
  "I love figs and _",
  "I hate baths, rain and _",
]

test "a sentence that only mentions sleep never ends the day" {
  mention = sleep_mentions[each(0..sleep_mentions.size)]
  for word in sleep_words { expect not ends_day(mention.replace("_", word)) }
}

test "a mention of sleep leaves the meal as it is" {
  expect actions_in("find a fish and eat it in bed") == [eats(:fish)]
  expect actions_in("I have a bed", Order { dish: :fish }).is_empty()
}

test "a meal that mentions sleep doesn't end the day" {
  expect reply_to([
    "1",
    "I get out of bed and eat ferns",
    "I wake up from my nap and eat a fig",
    "I eat a fish in the river bed",
    "I eat a triceratops that is asleep",
    "diary",
  ])
    .ends_with(
      "Monday: some ferns, a fig, a fish (with a snail and a leaf inside) and a Triceratops (with a berry inside)"
    )
}

test "sleep in a list of things never ends the day, whatever the verb" {
  opening = each(
    "I love",
    "I need",
    "I dream of",
    "I think about",
    "I really miss",
    "I would like",
    "I am tired of",
    "I will always remember",
    "all I need is",
    "life is",
    "no more",
    "I eat a nut and talk about",
  )
  for list in [
    "figs and _",
    "a fig and _",
    "baths, rain and _",
    "figs, eating and _",
    "figs, running and _",
    "figs, _ and rain",
    "figs, _, rain",
    "food and to _",
  ] {
    for word in sleep_words { expect not ends_day("{opening} {list.replace("_", word)}") }
  }
}

test "no way of going to sleep ends the day if it's only asked about, liked or objected to" {
  bedtime = bedtimes[each(0..bedtimes.size)]
  for frame in [
    "_?",
    "_? No way!",
    "I _?!",
    "eat a fig and _?",
    "I _ but I'm still hungry",
    "I _, but first I eat a fig",
    "I love to swim and _",
    "I like to roar and _",
    "_ and figs are the best",
  ] {
    expect not ends_day(frame.replace("_", bedtime))
  }
}

test "wishing for sleep, or asking about it, doesn't cost me a day" {
  line = each("I dream of figs and sleep", "I need food and sleep", "Sleep? No way!")
  expect reply_to(["1", line, "eat an egg", "diary"]).ends_with("Monday: an egg")
}

test "somebody else's sleep never ends my day" {
  bedtime = bedtimes[each(0..bedtimes.size)]
  for others in ["the raptors", "2 frogs", "the big spinosauruses", "my babies", "they"] {
    for frame in [
      "_ ",
      "_ yawn and ",
      "_ yawn, then ",
      "I watch _ ",
      "I eat a fig while _ ",
      "I eat a fig before _ ",
    ] {
      expect not ends_day("{frame.replace("_", others)}{bedtime}")
    }
  }

  expect not ends_day("I watch the raptors yawn and {bedtime}")
}

test "what my prey did isn't my sleep" {
  expect not ends_day(
    "I eat a raptor that lay down and {each("fell asleep", "slept", "went to bed")}"
  )
}

test "a name's sleep isn't mine" {
  deed = each("Mom yawned", "Dad is tired", "Sam ate a lot", "Granny yawns")
  for bedtime in ["fell asleep", "slept", "went to bed", "took a nap", "goes to sleep"] {
    expect not ends_day("{deed} and {bedtime}")
    expect ends_day("{deed} and I go to sleep") and ends_day("{deed}. Sleep")
  }
}
