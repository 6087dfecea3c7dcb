import ./game { Game }
import ./playing { Asked, fish_supper, game_after, reply_to }
import ./world { Food, Place }

type Small = Int where 0 <= it <= 12
type Dishes = List<Food> where 1 <= it.size <= 3

// Each `line` has her ask a question, and `whole` says the same with the answer in it.
table Asking      | line: Str                   | whole: Str {
  why             | "why"                       | "why _"
  how             | "How do you know?"          | "why _"
  challenge       | "challenge"                 | "challenge _"
  wrong           | "You're wrong!"             | "challenge _"
  wrong_with_love | "I love you but it's wrong" | "challenge _"
  not_loved       | "I didn't love it!"         | "challenge loved _"
  ate             | "I ate"                     | "I ate _"
  pizza           | "No, I ate pizza"           | "I ate _"
  suggest         | "suggest"                   | "suggest _"
}

type Answer =
  | number(Small)
  | tag(Small)
  | place(Place)
  | at(Place)
  | one(Food)
  | counted(Food)
  | several(Dishes)
  | that_ate(Food, Food)
  | with_inside(Food, Food)
  | pizza

fn Answer.line(self) -> Text {
  match self {
    :number(number) => "{number}"
    :tag(number) => "A{number + 1}"
    :place(place) => place.name
    :at(place) => place.at
    :one(food) => food.one
    :counted(food) => "3 {food.many}"
    :several(foods) => foods.map(food => "{food.many}").join(" and ")
    :that_ate(dish, prey) => "{dish.one} that ate {prey.one}"
    :with_inside(dish, prey) => "{dish.one} with {prey.one} inside"
    :pizza => "pizza"
  }
}

// These are the lines that can change her mind.
type Move = Asked where it is :dig | :challenge(0..=12) | :suggest(_)
type History = List<Move> where it.size <= 3

fn at_museum(history: History) -> Game {
  week = ["1", "eat a fish that ate a snail and a fig, sleep, eat an egg", "skip"]
  moves = history.map(move => move.line())
  game_after(week + moves.map(line => line[..]))
}

fn ask(edit game: Game, asking: Asking) {
  expect game.respond(asking.line).lines.any(row => row.starts_with("PROFESSOR: Which "))
}

// The "1" shows whether she's waiting for an answer, and the rest what's in her mind.
fn expect_alike(edit first: Game, edit second: Game) {
  for line in ["1", "lecture", "scraps", "undo", "undo", "reveal"] {
    expect first.respond(line).lines == second.respond(line).lines
  }
}

test "answering her question does just what asking in one line does" (
  history: History,
  asking: Asking,
  answer: Answer,
  has_mark: Bool,
) {
  var answered = at_museum(history), direct = at_museum(history)
  ask(edit answered, asking)
  line = "{answer.line()}{if has_mark { "!" } else { "" }}"
  expect answered.respond(line).lines == direct.respond(asking.whole.replace("_", line)).lines
  expect_alike(edit answered, edit direct)
}

test "any other line is read as if she hadn't asked, and her question lapses" (
  history: History,
  asking: Asking,
  answer: Answer,
) {
  for frame in [
    "",
    "dig",
    "another",
    "undo",
    "scraps",
    "hello",
    "1 and 2",
    "not _",
    "why _",
    "trace _",
    "I ate _",
    "I'm _",
    "eat _",
    "_ is wrong",
  ] {
    var asked = at_museum(history), unasked = at_museum(history)
    ask(edit asked, asking)
    line = frame.replace("_", answer.line())
    expect asked.respond(line).lines == unasked.respond(line).lines
    expect_alike(edit asked, edit unasked)
  }
}

test "answering her question finishes what I'd asked" {
  (asking, answer, whole) = each(
    ("why", "1", "why 1"),
    ("why", "a2", "why a2"),
    ("challenge", "4", "challenge 4"),
    ("I ate", "fish", "I ate fish"),
    ("I ate pizza", "frogs", "I ate frogs"),
  )
  expect reply_to(fish_supper[..] + [asking, answer]) == reply_to(fish_supper[..] + [whole])
}

test "an answer that's no dish only has her ask again" {
  lines = fish_supper[..] + ["I ate", "1"]
  expect reply_to(lines) == "PROFESSOR: Which dish? Name one, as in I ATE EGGS."
  expect reply_to(lines + ["frogs and sharks"])
    == reply_to(fish_supper[..] + ["I ate frogs and sharks"])
}

test "her question lapses if I go on to something else" {
  expect reply_to(fish_supper[..] + ["I ate frogs", "why", "undo"])
    .starts_with("You take back the frogs.")
  expect reply_to(fish_supper[..] + ["why", "scraps", "a1"]).starts_with("Only you know the truth.")
}

test "\"Which scrap?\" waits for no answer" {
  expect reply_to(fish_supper[..] + ["trace", "1"]) == reply_to(fish_supper[..] + ["challenge 1"])
}
