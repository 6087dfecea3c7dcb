expect request_in("Dig up another!") == :dig(none)
expect request_in("dig Tuesday") == :dig(:tuesday)
expect request_in("why 3?") == :why(:number(3))
expect request_in(each("challenge 3", "3", "number 3 is wrong")) == :challenge(:number(3))
expect request_in("I didn't eat any fish") == :challenge(:food(:fish))
expect request_in("I never went to the swamp") == :challenge(:place(:swamp))
expect request_in("why a1") == :why(:scrap(Label { fossil: 0, scrap: 0 }))
expect request_in(each("challenge 2 not 3", "challenge 2, not 3")) == :challenge(:number(2))
expect request_in("challenge") == :unfinished(:challenge)
expect request_in(each("trace B2", "b2")) == :trace(Label { fossil: 1, scrap: 1 })
expect request_in(each("trace", "trace B0", "trace Z1", "trace é1")) == :trace(none)
expect request_in("reveal") == :finish
expect request_in("eat fish") == :unclear

test "a challenge is to the food that's denied, whatever else is said" {
  frame = each(
    "I didn't eat 3 _",
    "I never ate 2 big _",
    "I never ate sea _",
    "I ate *, not _",
    "I ate * not _",
    "I ate 3 * but no _",
    "I didn't eat _, I ate *",
    "No, I ate *. _ are wrong",
    "by the river I never ate _",
    "_? Never!",
    "_? That's wrong",
    "it's not true that I ate _",
    "no way I ate _",
    "no I didn't eat _",
    "It ate _? Prove it!",
  )
  for denied in Food.all {
    for owned in Food.all {
      line = frame.replace("_", denied.many).replace("*", owned.many)
      expect request_in(line) == :challenge(:food(denied))
    }
  }
}

test "a challenge with love before the food is to her favorite" {
  frame = each(
    "I didn't love _",
    "challenge loved _",
    "No, I never loved the _!",
    "I didn't love eating _",
    "It loved _ best? Prove it!",
    "I loved pizza, but not _",
    "I ate _, but I didn't love _",
  )
  for food in Food.all {
    expect request_in(frame.replace("_", food.many)) == :challenge(:favorite(food))
  }
}

test "love elsewhere in a line leaves its meaning alone" {
  line = each(
    "I love eggs, but I never ate figs",
    "I love you but figs are wrong",
    "I'd love to challenge figs",
    "I never ate figs, my love",
  )
  expect request_in(line) == :challenge(:food(:fig))
  expect request_in("why loved figs") == :why(:food(:fig))
  expect request_in("challenge 7 loved figs") == :challenge(:number(7))
}

test "a challenge that names nothing is to her favorite only if it denies love" {
  expect request_in(each("I didn't love it", "challenge loved")) == :unfinished(:favorite)
  line = each("I love you but it's wrong", "I'd love to challenge", "I loved eggs, not that")
  expect request_in(line) == :unfinished(:challenge)
}

test "what the player owns to isn't challenged" {
  for owned in Food.all {
    expect request_in("Wrong! I had {owned.many}") == :unfinished(:challenge)
  }
}

test "each cue suggests the food after it, even after a no or a maybe" {
  opening = each("", "No, ", "no ", "maybe ", "no maybe ", "you're wrong ", "That's not right. ")
  cue = each("I ate", "it ate", "suggest", "what about", "how about")
  for food in Food.all {
    for named in [food.one, food.many, "3 {food.many}?"] {
      expect request_in("{opening}{cue} {named}") == :suggest([food])
    }
  }
}

test "several dishes are suggested in turn, without what was inside them" {
  line = each(
    "I ate frogs and eggs",
    "what about a frog or an egg?",
    "What about frogs? What about eggs?",
    "No, what about frogs? No, what about eggs?",
    "no it ate frogs no it ate eggs",
    "I ate frogs. I don't think it ate fish. I ate eggs",
    "It ate fish? No, it ate frogs and eggs",
    "I don't think it ate fish. I ate frogs and eggs",
    "it ate frogs and it ate eggs",
    "I ate frogs, maybe eggs too",
    "I ate a frog that ate a snail, and an egg",
    "suggest a frog with a snail inside and turtle eggs",
    "I ate a frog near a lily and an egg, not pizza",
    "I ate pizza, frogs and eggs. You're wrong!",
  )
  expect request_in(line) == :suggest([:frog, :egg])
}

test "how about before a food is read just as what about is" {
  frame = each(
    "_ frogs and eggs",
    "_... some delicious frogs?",
    "_ a frog that ate a snail",
    "_ sea snails",
    "_ pizza",
    "_ rocks? _ frogs?",
    "I ate eggs. _ frogs?",
    "_ eggs, not fish",
    "_ fish? Never!",
    "Look, _ frogs",
    "why fish? _ frogs?",
    "how so? _ frogs?",
    "_ 3? _ frogs?",
    "_ we dig for frogs",
  )
  expect request_in(frame.replace("_", "How about")) == request_in(frame.replace("_", "What about"))
}

test "any other how still asks why" {
  expect request_in(each("how about 3", "how about claim 3, the fish")) == :why(:number(3))
  expect request_in("how about a1?") == :why(:scrap(Label { fossil: 0, scrap: 0 }))
  expect request_in("how about the river") == :why(:place(:river))
  expect request_in(each("how about", "how about it?", "how about we dig")) == :unfinished(:why)
  expect request_in(each("how do you know about frogs", "How about that! Frogs!"))
    == :why(:food(:frog))
}

expect request_in("Look, I ate frogs") == :scraps

test "a cue with no food that she knows suggests nothing" {
  line = each(
    "suggest",
    "I ate pizza",
    "No, I ate rocks",
    "what about it?",
    "I ate a Spinosaurus that ate a fish",
    "I ate everything except fish",
  )
  expect request_in(line) == :unfinished(:suggestion)
}

test "a dish that's denied isn't suggested" {
  expect request_in(each("I don't think it ate fish", "don't suggest fish")) == :unclear
  expect request_in("It ate fish? {each("Never!", "No way", "That's wrong")}")
    == :unfinished(:challenge)
}

test "a line that asks for something else isn't a suggestion" {
  line = each(
    "challenge it ate fish",
    "What about fish? Never!",
    "Fish? Never! What about frogs?",
    "what about eggs, not fish",
  )
  expect request_in(line) == :challenge(:food(:fish))
  expect request_in(each("3 is wrong, I ate frogs", "No, what about 3?")) == :challenge(:number(3))
  expect request_in("what about the scraps?") == :scraps
  expect request_in("I suggest we dig") == :dig(none)
}

test "a number is a claim's unless it counts a food" {
  line =
    each("challenge 3 fish", "challenge no. 3", "no, 3", "3 is not true", "claim 3 figs is wrong")
  expect request_in(line) == :challenge(:number(3))
  expect request_in("why do you say that I ate 3 fish") == :why(:food(:fish))
}

test "a dig that names a day never takes another day's dropping" {
  day = each(Day.all)
  for typed in ["{day.title}'s dropping", "{day.name}s", "{day.name[..3]}", "up {day.name[..4]}."] {
    expect request_in("dig {typed}") == :dig(day)
  }

  for at in 1..day.name.size {
    for slip in ["", "e", "o"] {
      request = request_in("dig {day.name[..at]}{slip}{day.name[at + 1..]}")
      expect request == :dig(day) or request == :unclear
    }
  }

  expect request_in(each("dig wensday", "dig Wendsday")) == :dig(:wednesday)
  expect request_in("dig toosday") == :unclear
}

test "a dig that's refused or asked about isn't done" {
  opening = each("don't", "do not", "never", "I didn't say", "how do I", "why did you")
  expect request_in("{opening} dig {each("", "tuesday", "another")}") is not :dig(_)
  expect request_in(each("no, dig", "Wrong! Dig again", "can we dig", "dig more")) == :dig(none)
}

expect request_in(each("help undo", "help me take it back")) == :help
expect request_in("go back and take a dig") == :dig(none)

test "a line with the words of two requests means the one that ranks first" {
  expect request_in("Why? Dig again") == :dig(none)
  expect request_in("No, trace A1") == :trace(Label { fossil: 0, scrap: 0 })
  expect request_in(each("why not fish?", "why do you say I ate fish?")) == :why(:food(:fish))
  expect request_in("Your menu is wrong") == :unfinished(:challenge)
  expect request_in("No, look, I ate frogs") == :suggest([:frog])
}
