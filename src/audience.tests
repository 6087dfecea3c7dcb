// Listens to the professor's printed words, and checks them against the slow model.
import ./claims { Point, Talent }
import ./digestion { Day }
import ./referee { Referee, between, foods_in, letter, listed, scraps_in_row }
import ./slow_professor { Guess, SlowProfessor, place_of }
import ./world { Food, Place, Remnant }

table boast(talent: Talent) -> Str {
  :swimming  => "It was a champion swimmer"
  :crunching => "It had jaws"
  :sneaking  => "It crept about"
  :pouncing  => "It could pounce"
  :wrestling => "It was as big as a bus"
  :climbing  => "It climbed"
  :sniffing  => "It had an enormous, sensitive nose"
}

// How each claim begins.
fn all_openings() -> List<(Point, Text)> {
  var all: List<(Point, Text)> = [
    (:hunter, "It was a fearsome hunter"),
    (:grazer, "It was a gentle soul"),
  ]
  for food in Food.all {
    all.push((:ate(food), "It ate {food.many}"))
    all.push((:stowaway(food), "It swallowed {food.many} only by accident"))
    all.push((:named_for(food), "It loved {food.many} best"))
  }

  for place in Place.all { all.push((:lived(place), "It lived {place.at}")) }
  for talent in Talent.all { all.push((:talent(talent), boast(talent))) }
  all
}

const openings = all_openings()

fn point_in(words: Str) -> Point {
  (openings.first_where(one => words.starts_with(one.1)) else panic("no such claim: {words}")).0
}

// A row such as "2. It ate figs. Obviously. [A1: fig seed]".
pub data Heard { number: Int, point: Point, tag: Text, noun: Text }

fn claims_in(rows: [Text]) -> List<Heard> {
  rows.filter_map(row => {
    (number, words) = row.cut_text(". ")
    Heard {
      number: try number.to_int(),
      point: point_in(try words),
      tag: between(row, "[", ": ") else panic("a claim names no scrap: {row}"),
      noun: between(row, ": ", "]") else panic("a claim names no scrap: {row}"),
    }
  })
}

// Reads "a snail inside a fish".
fn guess_in(story: Str) -> Guess {
  foods = foods_in(story, " inside ")
  for at in 1..foods.size { expect world.diet(foods[at]).has(foods[at - 1]) }
  Guess { dish: foods[foods.size - 1], source: foods[0], depth: foods.size - 1 }
}

// A row such as "A1-A2 2 fig seeds (from a fig, she says)".
data Find { first_tag: Text, count: Int, story: Text }

fn finds_told(referee: Referee) -> List<Find> {
  referee.ask("scraps").filter_map(row => {
    story = try between(row, "(from ", ", she says)")
    Find { first_tag: row.cut(' ').0.cut('-').0, count: scraps_in_row(row), story }
  })
}

// What she now says that each scrap came from.
fn stories_told(referee: Referee) -> List<Text> {
  finds_told(referee).flat_map(find => List.filled(Size(find.count), find.story))
}

// `at` is the scrap's position among the model's tags.
data Tagged { remnant: Remnant, at: Int }

// Her LECTURE and SCRAPS, with this many droppings on her table.
data Pages { dug: Int, rows: List<Text> }

fn pages_of(referee: Referee) -> Pages {
  Pages { dug: referee.dug.size, rows: referee.ask("lecture") + referee.ask("scraps") }
}

pub data Audience {
  slow: SlowProfessor = SlowProfessor {},
  scraps: Map<Text, Tagged> = Map(),
  numbers: Map<Int, Point> = Map(),
  standing: List<Heard> = [],
  before_steps: List<Pages> = [],
}

fn Audience.scrap(self, tag: Str) -> Tagged { @scraps.get(tag) else panic("{tag} wasn't shown") }

pub fn Audience.menu(self) -> List<Food> {
  Food.all.filter(food => @standing.any(heard => heard.point == :ate(food)))
}

// `rows` is the page on which the day's dropping was dug up.
pub fn Audience.see_find(edit self, referee: Referee, day: Day, rows: [Text]) {
  fossil = referee.scraps_of(day)
  for at, remnant in fossil {
    @scraps["{letter(referee.dug.size - 1)}{at + 1}"] = Tagged { remnant, at: @slow.tags.size + at }
  }

  @slow.examine(fossil)
  expect referee.ask("scraps").ends_with(rows.filter(row => row.ends_with(", she says)")))
  @hear_revision(referee, rows)
}

// What she crosses out and adds has to come to the lecture that she'd now give.
fn Audience.hear_revision(edit self, referee: Referee, rows: [Text]) {
  lecture = referee.ask("lecture")
  current = claims_in(lecture)
  crossed_out = rows
    .filter_map(row => { (try row.strip_prefix("x "), row) })
    .map(((words, row)) => { (between(row, "(", ")")?.to_int(), point_in(words)) })

  dropped = @standing.filter(before => not current.any(now => now.point == before.point))
  expect crossed_out == dropped.map(heard => (some(heard.number), heard.point))
  expect claims_in(rows) == current.filter(now => not @standing.any(one => one.point == now.point))
  @standing = current

  for heard in @standing {
    // A number keeps its claim, and a claim its number.
    expect @numbers.all((number, point) => (number == heard.number) == (point == heard.point))
    @numbers[heard.number] = heard.point
  }

  summing_up = @summing_up()
  expect rows.has(summing_up) and lecture.last() == summing_up
  expect @slow.is_shortest(@menu())
  @expect_grounds(referee)
}

fn Audience.summing_up(self) -> Text {
  if @scraps.is_empty() {
    return "PROFESSOR: No scraps, no claims. I am a scientist, not a fortune teller."
  }

  scraps = match @scraps.size {
    1 => "our one and only scrap"
    2 => "both scraps"
    else => "all {@scraps.size} scraps"
  }

  "PROFESSOR: The menu: {listed(@menu().map(dish => "{dish.many}"))}. That explains {scraps}."
}

// Each claim names a scrap on her table, and follows from what she says of that scrap.
fn Audience.expect_grounds(self, referee: Referee) {
  stories = stories_told(referee)
  (readings, menu) = (stories.map(story => guess_in(story)), @menu())
  expect readings == @slow.readings(menu)

  // Each find has a line of its own.
  first_tags = @slow.first_tags(readings)
  expect finds_told(referee).map(find => @scrap(find.first_tag).at) == first_tags
  guesses = first_tags.map(tag => readings[tag])

  heeded = @slow.heeded().doubts
  for heard in @standing {
    scrap = @scrap(heard.tag)
    expect heard.noun == scrap.remnant.noun and readings[scrap.at].leads_to(heard.point, heeded)
    reason = referee.ask("why {heard.number}")[0]
    expect point_in(reason.trim_prefix("PROFESSOR: ")) == heard.point
    expect reason.contains("scrap {heard.tag}, a {heard.noun}. It came from {stories[scrap.at]}.")
    if heard.point is :named_for(_) {
      most = menu.map(dish => support(:ate(dish), guesses, heeded)).max()
      expect reason.contains("No dish on my menu explains more finds")
        == (support(heard.point, guesses, heeded) == most)
    }
  }

  @expect_points(guesses)
}

// She answers for every scrap on her table, whether or not a claim cites it, and for no other.
pub fn Audience.expect_answers(self, referee: Referee) {
  stories = stories_told(referee)
  for tag, scrap in @scraps {
    story = stories[scrap.at]
    account = "Look at scrap {tag}, a {scrap.remnant.noun}. It came from {story}."
    reason = referee.ask("why {tag}").join(" ")
    is_cited = @standing.any(heard => heard.tag == tag)
    expect if is_cited { reason.contains(account) } else { reason == "PROFESSOR: {account}" }

    point = if is_cited {
      point_in(reason.trim_prefix("PROFESSOR: "))
    } else {
      Point.ate(guess_in(story).dish)
    }

    heard = @standing.first_where(one => one.point == point) else panic("she doesn't claim {point}")
    expect referee.ask("challenge {tag}") == referee.ask("challenge {heard.number}")
  }

  for at in 0..7 {
    tag = "{letter(at)}{1 + @scraps.count((shown, _) => shown.starts_with("{letter(at)}"))}"
    for request in ["why", "challenge"] {
      expect referee.ask("{request} {tag}")[0].contains("I am making no such claim.")
    }
  }
}

// She names one home, one talent and one favorite dish if any is left, and makes every other claim
// that she can.
fn Audience.expect_points(self, guesses: [Guess]) {
  (said, menu, heeded) = (@standing.map(heard => heard.point), @menu(), @slow.heeded().doubts)
  favorite = @slow.favorite(guesses.map(guess => guess.dish))
  for (point, _) in openings {
    is_supported = support(point, guesses, heeded) > 0
    match point {
      :ate(_) | :hunter | :grazer => expect said.count(one => one == point) == Int(is_supported)
      :stowaway(food) => expect said.has(point) == (is_supported and not menu.has(food))
      :named_for(dish) => expect said.count(one => one == point) == Int(favorite == dish)
      :lived(_) | :talent(_) => if is_supported {
        chosen = said.filter(one => are_rivals(one, point))
        expect chosen.size == 1
        expect support(chosen[0], guesses, heeded) >= support(point, guesses, heeded)
      }
    }
  }
}

fn support(point: Point, guesses: [Guess], heeded: [Point]) -> Int {
  guesses.count(guess => guess.leads_to(point, heeded))
}

fn are_rivals(one: Point, other: Point) -> Bool {
  (one, other) is (:lived(_), :lived(_)) | (:talent(_), :talent(_))
}

// What she should have said as she gave the claim up.
fn Audience.concession(self, referee: Referee, heard: Heard) -> Text {
  story = stories_told(referee)[@scrap(heard.tag).at]
  place =
    place_of(guess_in(story).dish, @slow.heeded().doubts) else panic("{story} has no place left")
  match heard.point {
    :lived(_) => "it COULD have come from {story} {place.at}"
    :named_for(dish) => "eating {dish.many} isn't the same as LOVING them"
    else => "it COULD have come from {story}"
  }
}

// With `in_words`, the player denies the claim without giving its number, if there's a way to.
pub fn Audience.challenge(edit self, edit referee: Referee, heard: Heard, in_words: Bool) {
  before = pages_of(referee)
  rows = referee.say(match heard.point {
    :ate(food) | :stowaway(food) if in_words => "I never ate {food.many}"
    :named_for(food) if in_words => "I didn't love {food.many}"
    :lived(place) if in_words => "I never went to {place.title}"
    else => "challenge {heard.number}"
  })

  reply = rows.join(" ")
  expect point_in(reply.trim_prefix("PROFESSOR: You doubt me? ")) == heard.point
  if @slow.challenge(heard.point) {
    @before_steps.push(before)
    @hear_revision(referee, rows)
    expect between(reply, "Although... ", ". PROFESSOR") == @concession(referee, heard)
    expect not @standing.any(one => one.point == heard.point)
  } else {
    tag = between(reply, "Nothing else explains scrap ", ",") else panic("too easy: {reply}")
    scrap = @scrap(tag)
    expect reply.ends_with("{tag}, a {scrap.remnant.noun}. I stand by every word.")
    expect @slow.kinds[@slow.tags[scrap.at]].all(guess => not guess.survives([heard.point]))
    if heard.point is :lived(place) { expect referee.dinners.any(dinner => dinner.place == place) }
    expect claims_in(referee.ask("lecture")) == @standing
  }
}

// Returns whether she accepts the dish.
pub fn Audience.suggest(edit self, edit referee: Referee, dish: Food) -> Bool {
  before = pages_of(referee)
  rows = referee.say("I ate {dish.many}")
  name = "{dish.many[..1].upper_ascii()}{dish.many[1..]}"
  if not @slow.suggest(dish) {
    expect rows == ["PROFESSOR: {name}? Not one scrap on my table says so. Bring me evidence!"]
    expect claims_in(referee.ask("lecture")) == @standing
    return false
  }

  @before_steps.push(before)
  @hear_revision(referee, rows)
  heard = @standing.first_where(one => one.point == :ate(dish)) else panic("she left out {name}")
  story = stories_told(referee)[@scrap(heard.tag).at]
  expect rows[0] == "She polishes her glasses and looks again."
  expect rows[1]
    == "PROFESSOR: {name}? I was just about to say so! "
      + "Look at scrap {heard.tag}, a {heard.noun}. It came from {story}."
  true
}

// Returns whether there was a step to take back.
pub fn Audience.undo(edit self, edit referee: Referee) -> Bool {
  rows = referee.say("undo")
  told = @slow.undo() else {
    expect rows == ["PROFESSOR: Take back what? Every word of this lecture is my own."]
    expect claims_in(referee.ask("lecture")) == @standing
    return false
  }

  match told {
    :suggested(dish) => expect rows[0] == "You take back the {dish.many}."
    :denied(point) => expect @numbers.any((number, numbered) => {
      numbered == point and rows[0] == "You take back your challenge to claim {number}."
    })
  }

  expect rows[1] == "PROFESSOR: Hmph. I never believed a word of it."
  @hear_revision(referee, rows)
  before = @before_steps.pop() else panic("the model had a step")
  if before.dug == referee.dug.size { expect pages_of(referee) == before }
  true
}
