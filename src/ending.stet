// The last page, which sets the professor's menu beside the real one.
import ./evidence { Label }
import ./life { Life }
import ./prose { Page }
import ./remarks
import ./scenery
import ./site { Site }
import ./world { Food }

table Outcome | heading: Str {
  right       | "She was right about"
  trusted     | "She rightly took your word for"
  invented    | "You never chose, whatever she says"
  fibbed      | "She fell for your fib about"
  overlooked  | "On her table, but she blamed another dish"
  melted      | "Too soft for her to find"
  buried      | "Still under the ground"
}

// Returns none for a food that's on neither menu.
fn outcome(food: Food, site: Site) -> Outcome? {
  // A dish on her menu is my word or my fib just if I suggested it, and haven't taken that back.
  claim (result is some(:trusted | :fibbed))
    == (site.professor.theory.menu.has(food)
      and any step in site.steps { step.said == :suggestion(food) })

  is_in_dug = site.dug.any(dropping => dropping.meals.any(meal => meal.mouthful.dish == food))
  is_in_buried = site.buried.any(dropping => dropping.meals.any(meal => meal.mouthful.dish == food))
  was_eaten = is_in_dug or is_in_buried
  if site.professor.theory.menu.has(food) {
    if site.professor.memory.has(:suggestion(food)) {
      return if was_eaten { :trusted } else { :fibbed }
    }

    return if was_eaten { :right } else { :invented }
  }

  if not was_eaten { return none }
  if food.remnant is none { :melted } else if is_in_dug { :overlooked } else { :buried }
}

// Lists each dug meal that left something, with its scraps' tags.
fn trace_scraps(site: Site, edit page: Page) {
  for fossil, dropping in site.dug {
    var tags = List.filled(dropping.meals.size, List<Text>())
    for at, scrap in dropping.scraps {
      tags[scrap.meal].push(remarks.tag(Label { fossil, scrap: at }))
    }

    for at, meal in dropping.meals {
      if tags[at].is_empty() { continue }
      page.item(
        "  {tags[at].join(" ")}: ",
        "{dropping.day.title}, {scenery.summary(meal)} {meal.place.at}",
      )
    }
  }
}

// She found `right` of the `eaten` dishes, and has `made_up` others on her menu.
fn last_word(right: Int, eaten: Int, made_up: Int) -> Str {
  if right == eaten and made_up == 0 {
    "A perfect score! She takes a bow, and knocks over a skeleton."
  } else if right == 0 {
    "You fooled her completely! She wins a medal for it anyway."
  } else if 2 * right >= eaten {
    "Not bad, for somebody who had only poop to go on."
  } else {
    "You kept most of your secrets. Her book sells a million copies anyway."
  }
}

pub fn tell(life: Life, site: Site, edit page: Page) {
  page.heading("What really happened")
  places = prose.list(life.week.visited.map(place => "{place.title}"))
  page.say("You were a young {life.animal.name} who roamed {places}.")
  if not site.professor.theory.readings.is_empty() {
    page.gap()
    page.say("Her scraps came from these meals:")
    trace_scraps(site, edit page)
  }

  page.gap()
  for kind in Outcome.all {
    foods = Food.all.filter(food => outcome(food, site) == kind).map(food => "{food.many}")
    if not foods.is_empty() { page.say("{kind.heading}: {prose.list(foods)}.") }
  }

  outcomes = Food.all.filter_map(food => outcome(food, site))
  right = outcomes.count(kind => kind is :right | :trusted)
  eaten = outcomes.count(kind => kind is not (:invented | :fibbed))
  page.gap()
  page.say("Dishes she found: {right} of {eaten}. {last_word(right, eaten, outcomes.size - eaten)}")
  page.heading("THE END")
}
