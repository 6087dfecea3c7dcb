import ./playing { reply_to, transcript }
import ./sentences { actions_in }

const lead_ups = [
  "I find _",
  "I see _",
  "Look, _",
  "I want _",
  "I want to eat _",
  "I hunt _",
  "I catch _",
  "I caught _",
  "I steal _",
]

test "eating a food by its name means just what \"eat it\" does" {
  lead_up = lead_ups[each(0..lead_ups.size)]
  link = each(" and", " so I", ". Then I", " and I eat a rock. I")
  for food in Food.all {
    for (first, again) in [
      ("{food.one}", "{food.one}"),
      ("{food.one}", "the {food.name}"),
      ("{food.one}", "that juicy {food.name}"),
      ("3 {food.many}", "the {food.many}"),
      ("{food.one} that ate a snail", "the {food.name}"),
    ] {
      opening = lead_up.replace("_", first)
      expect actions_in("{opening}{link} eat {again}")
          .filter(action => action is not :search_for(_))
        == actions_in("{opening} and eat it")
    }
  }
}

// With only three, the same food often comes up twice.
table Dish | food: Food {
  fig      | :fig
  fish     | :fish
  frog     | :frog
}

// One meal, with whatever is said on the way to it.
data Story { dish: Dish, wants: Bool, finds: Bool, hunts: Bool, catches: Bool, says_it: Bool }

fn Story.lead_up(self) -> List<Text> {
  [(@wants, "want"), (@finds, "find"), (@hunts, "hunt"), (@catches, "catch")]
    .filter(((is_said, _)) => is_said)
    .map(((_, verb)) => "I {verb} {@dish.food.one}")
}

fn Story.told(self) -> Text {
  lead_up = @lead_up()
  name = if @says_it and not lead_up.is_empty() { "it" } else { "{@dish.food.one}" }
  (lead_up + ["I eat {name}"]).join(" and ")
}

fn meals_of(stories: [Story]) -> List<Action> {
  stories.flat_map(story => actions_in("eat {story.dish.food.one}"))
}

test "a line has as many meals as it tells of, however each is led up to" (stories: List<Story>) {
  expect actions_in(stories.map(story => story.told()).join(". ")) == meals_of(stories)
}

test "that holds if all the foods are gathered before any is eaten" (stories: List<Story>) {
  gathering = stories.flat_map(story => story.lead_up())
  eating = stories.map(story => "I eat the {story.dish.food.name}")
  expect actions_in((gathering + eating).join(". ")) == meals_of(stories)
}

test "another of the food, or one on another day, is a meal of its own" {
  opening = lead_ups[each(0..lead_ups.size)].replace("_", "a fish")
  for next in [
    "I eat another fish",
    "I eat one more fish",
    "I eat the other fish",
    "I eat a second fish",
    "I eat a different fish",
    "I eat a frog",
    "I sleep. I eat a fish",
    "I don't eat the fish",
    "I eat a shark that ate a fish",
  ] {
    expect actions_in("{opening}. {next}") == actions_in(opening) + actions_in(next)
  }
}

test "saying the same thing twice is twice, and what I refuse leads up to nothing" {
  (first, second) = each(
    ("I eat a fish", "I eat the fish"),
    ("I have a fish", "I eat a fish"),
    ("I catch a fish", "I catch a fish"),
    ("I catch a fish", "I catch a fish and eat it"),
    ("I catch a fish and eat it", "I eat a fish"),
    ("I eat a fish", "I catch a fish"),
    ("I don't want a fish that ate a snail", "I eat a fish"),
  )
  expect actions_in("{first}. {second}") == actions_in(first) + actions_in(second)
}

test "what's said at the meal counts over what was said before it" {
  (line, meal) = each(
    ("I catch 3 fish and eat 2 fish", "eat 2 fish"),
    ("I catch 3 fish and eat a fish", "eat a fish"),
    ("I find a fig and eat the figs", "eat figs"),
    (
      "I want a fish that ate a snail so I eat a fish that ate a worm",
      "eat a fish that ate a worm",
    ),
    ("I want a fish so I go to the swamp and eat a fish", "eat a fish in the swamp"),
    ("I catch a fish to eat the fish", "eat a fish"),
    ("I catch 3 fish and I want to eat the fish", "eat 3 fish"),
    ("I want to eat 3 fish so I catch the fish and eat them", "eat 3 fish"),
  )
  expect actions_in(line) == actions_in(meal)
}

test "a food that I catch, want or find, and then eat, is one meal" {
  (line, meal) = each(
    ("I catch a fish and eat the fish", "eat a fish"),
    ("I want a fish so I eat a fish", "eat a fish"),
    ("I want a clam so I eat a clam", "eat a clam"),
    ("I find a fig and eat the fig", "eat a fig"),
  )
  expect transcript(["1", line, "sleep"]) == transcript(["1", meal, "sleep"])
}

test "a second fish is still a second meal" {
  line = each("eat a fish and eat a fish", "I catch a fish and eat another fish")
  expect reply_to(["1", line, "sleep"]).contains("2 shiny scales")
}

test "a fish that's caught before a sleep and eaten after it is two meals" {
  expect reply_to(["1", "I catch a fish, sleep, eat the fish"])
    == reply_to(["1", "eat a fish, sleep, eat a fish"])
}
