// The second half of the game, in which the player digs and argues.
import random
import ./answers { Unfinished }
import ./claims { Claim, Point }
import ./digestion { Day }
import ./ending
import ./evidence { Label, Reading }
import ./lecture { Lecture, speak }
import ./life { Life }
import ./prose { Page }
import ./remarks
import ./requests
import ./requests/topics { Topic }
import ./scenery
import ./site { Site }
import ./world { Food }

pub type Museum {
  life: Life,
  site: Site,
  lecture: Lecture,
  unfinished: Unfinished? = none,  // She has just asked "Which claim?" or "Which dish?"
  pub readonly is_closed: Bool = false,
}
  // The droppings at the site, dug or buried, are those of the player's whole week.
  claim @life.week.today() is none
  claim is_permutation(@site.dug + @site.buried, @life.week.droppings)

pub fn Museum.open(take life: Life, edit rng: random.Rng, edit page: Page) -> Museum {
  proved require life.week.today() is none
  claim identical(result.life, old life)

  site = Site(life.week.droppings, edit rng)
  var museum = Museum { life, site, lecture: Lecture() }
  page.heading("A hundred million years later")
  page.say(
    "Mud covers everything. Seas come and go. Mountains grow. And then... tap, tap, tap. It's "
      + "Professor Philippa Plopsworth, the world's greatest expert on fossil poop. (The polite word is "
      + "\"coprolite\".)"
  )
  page.gap()
  if museum.site.buried.is_empty() {
    page.say(
      "She digs all summer and finds nothing, because you never ate a thing. Nobody will ever "
        + "know that you were here. Next time, have some dinner!"
    )
    museum.is_closed = true
  } else {
    museum.dig(none, edit page)
    page.gap()
    explain(edit page)
  }

  museum
}

fn explain(edit page: Page) {
  page.say("Is she right? You can type:")
  page.item("  DIG          ", "dig up another dropping (or pick one: DIG TUESDAY)")
  page.item("  WHY 1        ", "ask for the scrap behind a claim")
  page.item("  CHALLENGE 1  ", "tell her that a claim is wrong")
  page.item("  I ATE EGGS   ", "tell her about a dish that she missed (or fib!)")
  page.item("  UNDO         ", "take back your last challenge or dish")
  page.item("  TRACE A1     ", "remember which meal a scrap really came from")
  page.item("  REVEAL       ", "end the game, and see how close she came")
  page.say("Or look again at her LECTURE, the SCRAPS or your DIARY.")
}

fn Museum.dig(edit self, day: Day?, edit page: Page) {
  if @site.dig(day) {
    lecture.show_fossil(@site.professor, @site.dug.size - 1, edit page)
    page.gap()
    @lecture.revise(@site.professor, edit page)
  } else if day is some(wanted) {
    page.say(
      if @site.dug.any(dropping => dropping.day == wanted) {
        "{wanted.title}'s dropping is already on her table."
      } else {
        "You ate nothing on {wanted.title}, so there's no dropping to find."
      }
    )
  }

  page.gap()
  page.say(match @site.buried.size {
    0 => "(Every dropping has been dug up. REVEAL ends the game.)"
    1 => "(One dropping is still buried.)"
    else => "({@site.buried.size} droppings are still buried.)"
  })
}

fn Museum.is_about(self, made: Claim, topic: Topic) -> Bool {
  point = made.point
  match topic {
    :number(number) => @lecture.point(number) == point
    :scrap(label) => made.grounds.label == label
    :food(food) => point == :ate(food) or point == :stowaway(food)
    :favorite(food) => point == :named_for(food)
    :place(place) => point == :lived(place)
  }
}

fn Museum.find_claim(self, topic: Topic) -> Claim? {
  for made in @site.professor.claims() {
    if @is_about(made, topic) { return made }
  }

  none
}

fn Museum.say_no_such_claim(self, topic: Topic, edit page: Page) {
  was_withdrawn = topic is :number(number) and @lecture.point(number) is not none
  excuse = if was_withdrawn { "I crossed that one out! " } else { "" }
  speak(edit page, "{excuse}I am making no such claim. Ask for my LECTURE, and I'll repeat it.")
}

fn Museum.ask_and_wait(edit self, unfinished: Unfinished, edit page: Page) {
  speak(edit page, unfinished.question)
  @unfinished = unfinished
}

// How she reads the scrap that's asked about, if it's on her table and no claim cites it.
fn Museum.uncited(self, topic: Topic) -> Reading? {
  :scrap(label) = topic else return none
  professor = @site.professor
  if professor.claims().any(made => made.grounds.label == label) { return none }
  professor.reading_of(label)
}

fn Museum.justify(self, topic: Topic, edit page: Page) {
  if @uncited(topic) is some(reading) {
    speak(edit page, remarks.account(reading))
  } else if @find_claim(topic) is some(made) {
    reasoning = remarks.reasoning(made, @site.professor.theory)
    speak(edit page, "{remarks.statement(made.point)}. {reasoning}")
  } else {
    @say_no_such_claim(topic, edit page)
  }
}

fn Museum.challenge(edit self, topic: Topic, edit page: Page) {
  disputed = if @uncited(topic) is some(reading) { Topic.food(reading.story.dish) } else { topic }
  made = @find_claim(disputed) else {
    @say_no_such_claim(disputed, edit page)
    return
  }

  reasoning = remarks.reasoning(made, @site.professor.theory)
  speak(edit page, "You doubt me? {remarks.statement(made.point)}! {reasoning}")
  match @site.challenge(made.point) {
    :stands_firm(clincher) => {
      page.say("She tries it every other way, counting on her fingers.")
      speak(
        edit page,
        "No! Nothing else explains {remarks.pointing_at(clincher)}. I stand by every word.",
      )
    }
    :gives_way => {
      other = @site.professor.reading_of(made.grounds.label) else panic("she cited that scrap")
      page.say("She polishes her glasses and looks again.")
      speak(edit page, remarks.concession(made.point, other))
      @lecture.revise(@site.professor, edit page)
    }
  }
}

fn Museum.suggest(edit self, dishes: [Food], edit page: Page) {
  for dish in dishes {
    name = prose.capitalized(dish.many)
    if @site.suggest(dish) {
      made = @find_claim(:food(dish)) else panic("a dish that she accepts is on her menu")
      page.say("She polishes her glasses and looks again.")
      speak(edit page, "{name}? I was just about to say so! {remarks.account(made.grounds)}")
      @lecture.revise(@site.professor, edit page)
    } else {
      speak(edit page, "{name}? Not one scrap on my table says so. Bring me evidence!")
    }
  }
}

fn Museum.undo(edit self, edit page: Page) {
  said = @site.undo() else {
    speak(edit page, "Take back what? Every word of this lecture is my own.")
    return
  }

  page.say(match said {
    :doubt(point) => "You take back your challenge to claim {@lecture.number(point)}."
    :suggestion(dish) => "You take back the {dish.many}."
  })

  speak(edit page, "Hmph. I never believed a word of it.")
  @lecture.revise(@site.professor, edit page)
}

fn Museum.trace(self, wanted: Label?, edit page: Page) {
  if wanted is some(label) and @site.origin(label) is some(origin) {
    page.say(
      "Only you know the truth. Scrap {remarks.tag(label)} was part of {origin.source.one}. It "
        + "went down on {origin.day.title}, when you ate {scenery.summary(origin.meal)} {origin.meal.place.at}."
    )
  } else {
    page.say("Which scrap? Use one of the tags on her table, as in TRACE A1. SCRAPS lists them.")
  }
}

pub fn Museum.respond(edit self, line: Str, edit page: Page) {
  // Nothing that's typed here changes the week, or takes a dropping off her table.
  claim identical(@life, old @life) and @site.dug.starts_with(old @site.dug)

  // She waits for just one line, whether or not it's an answer.
  said = answers.in_full(line, @unfinished.take())
  match requests.request_in(said) {
    :dig(day) => @dig(day, edit page)
    :why(topic) => @justify(topic, edit page)
    :challenge(topic) => @challenge(topic, edit page)
    :suggest(dishes) => @suggest(dishes, edit page)
    :unfinished(unfinished) => @ask_and_wait(unfinished, edit page)
    :undo => @undo(edit page)
    :unclear_undo =>
      page.say("UNDO, by itself, takes back your last challenge or dish. A dig stays dug.")
    :trace(label) => @trace(label, edit page)
    :lecture => @lecture.repeat(@site.professor, edit page)
    :scraps => for at in 0..@site.dug.size { lecture.show_fossil(@site.professor, at, edit page) }
    :diary => @life.show_diary(edit page)
    :finish => {
      ending.tell(@life, @site, edit page)
      @is_closed = true
    }
    :help => explain(edit page)
    :unclear => page.say("She peers at you over her glasses. Try DIG, CHALLENGE 1, REVEAL or HELP.")
  }
}
