// Plays a game, and checks what's printed against the rules. It learns of the game only by reading
// its pages, and shares only the tables of foods, places and days with it.
import ./digestion { Day }
import ./game { Game }
import ./world { Food, Place, Remnant }

// Returns the page's paragraphs and list items, each on one line with single spaces.
fn rows_of(lines: [Text]) -> List<Text> {
  var rows = List<Text>()
  for line in lines {
    text = line.words().map(word => "{word}").join(" ")
    if line.starts_with("      ") and edit rows.last() is some(row) {
      row.add(" {text}")
    } else if not text.is_empty() {
      rows.push(text)
    }
  }

  rows
}

pub fn between(text: Str, opening: Str, closing: Str) -> Text? {
  (inside, rest) = (try text.cut_text(opening).1).cut_text(closing)
  if rest is none { none } else { inside }
}

// Reads "a snail", or several foods with `joint` between them.
pub fn foods_in(text: Str, joint: Str) -> List<Food> {
  text.split_text(joint).map(name => {
    Food.all.first_where(food => food.one == name) else panic("no food is called {name}")
  })
}

pub fn listed(items: [Text]) -> Text {
  if items.size == 1 { return items[0] }
  "{items[..items.size - 1].join(", ")} and {items[items.size - 1]}"
}

pub fn letter(dropping: Int) -> Char { Char("ABCDEFG"[dropping]) }

// `foods` is the dish, and then each food that was in the one before.
pub data Dinner { day: Day, place: Place, helping: Text, foods: List<Food> }

pub fn Dinner.told(self) -> Text {
  inside = @foods[1..].map(food => "{food.one}")
  belly = if inside.is_empty() { "" } else { " (with {listed(inside)} inside)" }
  "{@helping}{belly} {@place.at}"
}

pub data Referee {
  game: Game,
  place: Place = :forest,
  nights: Int = 0,
  dinners: List<Dinner> = [],
  dug: List<Day> = [],
}

pub fn Referee.new(seed: u64) -> Referee {
  var referee = Referee { game: Game(seed) }
  _ = referee.say("T. rex")
  referee
}

pub fn Referee.say(edit self, line: Str) -> List<Text> { rows_of(@game.respond(line).lines) }

// What the reply would be, with the game left as it is.
pub fn Referee.ask(self, line: Str) -> List<Text> {
  var game = copy @game
  rows_of(game.respond(line).lines)
}

pub fn Referee.go(edit self, place: Place) {
  expect @say("go to {place.title}")[0].starts_with("You are {place.at}.")
  @place = place
}

// `asked` is a dish and what's to be inside it, which the food web has to allow.
pub fn Referee.eat(edit self, asked: [Food], count: Int) {
  dish = asked[0]
  helping = if count == 1 { "{dish.one}" } else { "{count} {dish.many}" }
  inside = asked[1..].map(prey => " that ate {prey.one}").join("")
  reply = @say("eat {helping}{inside}").join(" ")
  expect reply.count("You eat ") == 1 and reply.contains("You eat {helping}.")

  var foods: List<Food> = [dish]
  if between(reply, "Your dinner had swallowed ", "!") is some(belly) {
    foods.append(foods_in(belly, ", which had swallowed "))
  }

  expect foods.starts_with(asked)
  for at in 1..foods.size { expect world.diet(foods[at - 1]).has(foods[at]) }
  if not @place.offers(dish) { @place = world.home(dish) }
  @dinners.push(Dinner { day: Day.all[@nights], place: @place, helping, foods })
}

// In the order of their tags.
pub fn Referee.scraps_of(self, day: Day) -> List<Remnant> {
  foods = @dinners.filter(dinner => dinner.day == day).flat_map(dinner => dinner.foods)
  foods.filter_map(food => food.remnant).sorted_by(remnant => Int(remnant))
}

fn counted(alike: [Remnant]) -> Text {
  if alike.size == 1 { "a {alike[0].noun}" } else { "{alike.size} {alike[0].noun}s" }
}

// Reads a row such as "A1-A2 2 fig seeds (from a fig, she says)".
pub fn scraps_in_row(row: Str) -> Int {
  count = row.words().get(1) else panic("no scraps are listed: {row}")
  if count == "a" { 1 } else { count.to_int() else panic("no scraps are listed: {row}") }
}

// `line` is "sleep" or "skip". Returns the reply, which ends at the museum if the week is over.
pub fn Referee.sleep(edit self, line: Str) -> List<Text> {
  day = Day.all[@nights]
  rows = @say(line)
  held = @scraps_of(day).chunks_by(remnant => remnant).map(counted)
  expect rows.join(" ").contains(
    if not @dinners.any(dinner => dinner.day == day) {
      "No dinner, no dropping."
    } else if held.is_empty() {
      "There isn't one hard scrap in this dropping."
    } else {
      "The dropping holds {listed(held)}."
    }
  )

  @nights = if line == "skip" { 7 } else { @nights + 1 }
  expect rows.has(
    if Day.all.get(@nights) is some(next) {
      "=== {next.title}, day {@nights + 1} of 7 ==="
    } else {
      "=== A hundred million years later ==="
    }
  )
  rows
}

pub fn Referee.buried(self) -> List<Day> {
  Day.all.filter(day => not @dug.has(day) and @dinners.any(dinner => dinner.day == day))
}

// The dishes whose meals really left scraps on her table.
pub fn Referee.truths(self) -> List<Food> {
  shown = @dinners.filter(dinner => {
    @dug.has(dinner.day) and dinner.foods.any(food => food.remnant is not none)
  })

  Set.of(shown.map(dinner => dinner.foods[0])).keys()
}

// Checks the page on which a dropping is dug up, and returns the day that it's from.
pub fn Referee.expect_find(edit self, rows: [Text]) -> Day {
  days = @buried().filter(day => @ask("dig {day.title}")[0].ends_with("already on her table."))
  expect days.size == 1
  (day, name) = (days[0], letter(@dug.size))
  @dug.push(day)

  var row = 1 + (rows.find("Dropping {name}:") else panic("no dropping is shown")), tag = 1
  for alike in @scraps_of(day).chunks_by(remnant => remnant) {
    // Like scraps may take several rows. The audience checks where they're split.
    var left = alike
    while not left.is_empty() {
      count = scraps_in_row(rows[row])
      last = if count == 1 { "" } else { "-{name}{tag + count - 1}" }
      expect rows[row].starts_with("{name}{tag}{last} {counted(left[..count])} (from ")
      row += 1
      tag += count
      left = left[count..]
    }
  }

  expect rows[row].starts_with(if tag == 1 { "Smooth stone" } else { "PROFESSOR:" })
  expect rows.has(match @buried().size {
    0 => "(Every dropping has been dug up. REVEAL ends the game.)"
    1 => "(One dropping is still buried.)"
    else => "({@buried().size} droppings are still buried.)"
  })

  day
}

// Each scrap on her table traces to a hard food of that day, and each such food to one scrap.
pub fn Referee.expect_traces(self) {
  for at, day in @dug {
    var untraced = List<(Food, Text)>()
    for dinner in @dinners.filter(one => one.day == day) {
      for food in dinner.foods.filter(one => one.remnant is not none) {
        untraced.push((food, "It went down on {day.title}, when you ate {dinner.told()}."))
      }
    }

    scraps = @scraps_of(day)
    for number, remnant in scraps {
      tag = "{letter(at)}{number + 1}"
      reply = @ask("trace {tag}").join(" ")
      origin = untraced.find_where(((food, meal)) => {
        food.remnant == remnant
          and reply == "Only you know the truth. Scrap {tag} was part of {food.one}. {meal}"
      })

      _ = untraced.remove(origin else panic("no meal is left to match: {reply}"))
    }

    expect @ask("trace {letter(at)}{scraps.size + 1}")[0].starts_with("Which scrap?")
  }

  if @dug.size < 7 {
    expect @ask("trace {letter(@dug.size)}1")[0].starts_with("Which scrap?")
  }
}

// The last page lists each dug meal that left something, beside the tags that trace to it.
fn Referee.expect_meals_listed(self, rows: [Text]) {
  var row = (rows.find("Her scraps came from these meals:") else -1) + 1
  for at, day in @dug {
    var tags = List<Text>()
    for dinner in @dinners.filter(one => one.day == day) {
      hard_foods = dinner.foods.count(food => food.remnant is not none)
      if hard_foods == 0 { continue }
      (beside, meal) = rows[row].cut_text(": ")
      expect meal == "{day.title}, {dinner.told()}" and beside.words().count() == hard_foods
      for tag in beside.words() {
        expect @ask("trace {tag}").join(" ").ends_with("{day.title}, when you ate {dinner.told()}.")
        tags.push(tag)
      }

      row += 1
    }

    expect tags.size == Set.of(tags).size and tags.all(tag => tag.starts_with("{letter(at)}"))
  }
}

// `menu` is the last one that she announced, and `accepted` has each suggestion that she took up.
pub fn Referee.expect_ending(self, menu: [Food], accepted: [Food]) {
  rows = @ask("reveal")
  @expect_meals_listed(rows)

  page = rows.join(" ")
  chosen = Food.all.filter(food => @dinners.any(dinner => dinner.foods[0] == food))
  (right, missed) =
    (chosen.filter(dish => menu.has(dish)), chosen.filter(dish => not menu.has(dish)))
  hard = missed.filter(dish => dish.remnant is not none)
  shown = @dinners.filter(dinner => @dug.has(dinner.day)).map(dinner => dinner.foods[0])
  invented = menu.filter(dish => not chosen.has(dish))
  for (heading, dishes) in [
    ("She was right about", right.filter(dish => not accepted.has(dish))),
    ("She rightly took your word for", right.filter(dish => accepted.has(dish))),
    ("You never chose, whatever she says", invented.filter(dish => not accepted.has(dish))),
    ("She fell for your fib about", invented.filter(dish => accepted.has(dish))),
    ("On her table, but she blamed another dish", hard.filter(dish => shown.has(dish))),
    ("Too soft for her to find", missed.filter(dish => dish.remnant is none)),
    ("Still under the ground", hard.filter(dish => not shown.has(dish))),
  ] {
    expect if dishes.is_empty() {
      not page.contains(heading)
    } else {
      page.contains("{heading}: {listed(dishes.map(dish => "{dish.many}"))}.")
    }
  }

  expect page.contains("Dishes she found: {right.size} of {chosen.size}.")

  is_perfect = missed.is_empty() and invented.is_empty()
  expect page.contains("A perfect score!") == is_perfect
  expect page.contains("You fooled her completely!") == right.is_empty()
  expect page.contains("You kept most of your secrets.") == (0 < right.size < missed.size)
  expect page.contains("Not bad") == (right.size >= missed.size and not is_perfect)
}
