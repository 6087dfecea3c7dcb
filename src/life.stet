// The first half of the game, in which the player wanders and eats.
import random
import ./actions { Action, Order }
import ./animal { Animal }
import ./digestion { Day, Meal }
import ./prose { Page }
import ./scenery
import ./sentences
import ./splitting
import ./week { Week }
import ./world { Place }

pub type Life {
  pub readonly animal: Animal,
  pub readonly week: Week,
  was_teased: Bool = false,
  in_sight: Order? = none,
}

pub fn Life.begin(animal: Animal, edit page: Page) -> Life {
  life = Life { animal, week: Week(animal.home) }
  page.say("You are a young {animal.name}, and you are HUNGRY. You have one week.")
  page.gap()
  explain(edit page)
  life.wake(edit page)
  life
}

fn explain(edit page: Page) {
  page.say("Type where you wander and what you eat, like this:")
  page.item("  ", "go to the river and eat 3 fish")
  page.item("  ", "eat some ferns and a frog that ate a beetle")
  page.say("You can go to {prose.list(Place.all.map(place => "{place.title}"), "or")}.")
  page.say(
    "Type SLEEP to end each day. You can also LOOK, read your DIARY, SKIP the rest of the week, "
      + "ask for HELP or QUIT."
  )
}

fn Life.wake(self, edit page: Page) {
  today = @week.today() else return
  page.heading("{today.title}, day {Int(today) + 1} of {Day.all.size}")
  page.say("You wake up {@week.place.at}. {scenery.menu_at(@week.place)}")
}

fn Life.look(self, edit page: Page) {
  page.say("You are {@week.place.at}. {scenery.view(@week.place)} {scenery.menu_at(@week.place)}")
}

fn diary_entry(day: Day, meals: [Meal], edit page: Page) {
  page.item("  {day.title}: ", prose.list(meals.map(meal => scenery.summary(meal))))
}

pub fn Life.show_diary(self, edit page: Page) {
  page.say("Your diary, which nobody else will ever read:")
  for dropping in @week.droppings { diary_entry(dropping.day, dropping.meals, edit page) }
  if @week.today() is some(today) { diary_entry(today, @week.meals, edit page) }
}

fn Life.eat(edit self, order: Order, edit rng: random.Rng, edit page: Page) {
  start = @week.place
  meal = @week.eat(order, edit rng)
  if meal.place != start {
    page.say("You find no {order.dish.many} {start.at}, so you stomp off to {meal.place.title}.")
  }

  page.say(scenery.eating(meal))
  foods = meal.mouthful.foods()
  obeyed = order.swallowed.common_prefix(meal.mouthful.swallowed).size
  if order.swallowed.get(obeyed) is some(refused) {
    page.say("(There were no {refused.many} right inside: {foods[obeyed].many} don't eat those.)")
  }

  if @animal.likes_plants == not order.dish.is_plant and not @was_teased {
    @was_teased = true
    diet = if order.dish.is_plant { "salad" } else { "meat" }
    page.say("(A {@animal.name} eating {diet}? Well, nobody is looking.)")
  }
}

fn Life.sleep(edit self, edit page: Page) {
  has_eaten = not @week.meals.is_empty()
  @week.sleep()
  if has_eaten and @week.droppings.last() is some(dropping) {
    page.say("You curl up {@week.place.at}. {scenery.digesting(dropping)}")
  } else {
    page.say("You curl up with a rumbling tummy. No dinner, no dropping.")
  }
}

fn Life.act(edit self, action: Action, edit rng: random.Rng, edit page: Page) {
  // Only eating makes a meal, and only sleep ends a day.
  claim match action {
    :sleep => @week.today() != old @week.today()
    :eat(order) => @week.meals.last() is some(meal)
      and meal.mouthful.dish == order.dish
      and @week.meals == old @week.meals + [meal]
    else => @week.meals == old @week.meals
  }

  claim if action is not :sleep {
    @week.today() == old @week.today() and @week.droppings == old @week.droppings
  }

  match action {
    :go(place) => {
      @week.go(place)
      @look(edit page)
    }
    :eat(order) => @eat(order, edit rng, edit page)
    :spot(order) => page.say(
      "You leave the {order.dish.many} uneaten. (If you're hungry, say: eat {order.dish.one}.)"
    )
    :crave(name) => page.say("Sorry, no \"{name}\" for another hundred million years.")
    :search_for(some(name)) =>
      page.say("You sniff about, but find no \"{name}\" to eat. {scenery.menu_at(@week.place)}")
    :search_for(none) => page.say("Eat what? {scenery.menu_at(@week.place)}")
    :sleep => {
      @sleep(edit page)
      @wake(edit page)
    }
  }
}

fn Life.follow(edit self, line: Str, edit rng: random.Rng, edit page: Page) {
  claim @week.ate_daily_since(old @week)

  actions = sentences.actions_in(line, @in_sight, @animal.kind())
  @in_sight = if actions.last() is some(:spot(order)) { order } else { none }
  if actions.is_empty() {
    page.say("ROAR! Nothing much happens. Try GO TO THE SWAMP, EAT A FROG or HELP.")
  }

  first_day = @week.today()
  for action in actions {
    invariant @week.ate_daily_since(old @week)

    if @week.today() is none { return }

    // However often a line says that I sleep, it's one night until I eat again.
    has_just_slept = @week.today() != first_day and @week.meals.is_empty()
    if action is :sleep and has_just_slept { continue }
    @act(action, edit rng, edit page)
  }

  if actions.last() is some(:eat(_)) { page.say("Eat more, wander on, or SLEEP?") }
}

// "Skip it" may be about a meal, and "skip the rest of the day" is about less than the week.
fn skips_week(line: Str) -> Bool {
  typed = splitting.split(line)
  typed.filter(word => word != ",") is ["skip"]
    or splitting.gist(typed) is "skip week" | "skip rest" | "skip rest of week"
}

pub fn Life.respond(edit self, line: Str, edit rng: random.Rng, edit page: Page) {
  require @week.today() is not none

  // Apart from SKIP, one line never ends two days unless I eat between them.
  claim skips_week(line) or @week.ate_daily_since(old @week)

  match splitting.command_words(line) {
    [] | ["help"] => explain(edit page)
    ["look"] | ["look", "around"] => @look(edit page)
    ["diary"] | ["read", "diary"] => @show_diary(edit page)
    ["next"] | ["next", "day"] => @act(:sleep, edit rng, edit page)
    ["skip", ..] if skips_week(line) => {
      @sleep(edit page)
      if @week.today() is not none { page.say("You snore right through the rest of the week.") }
      while @week.today() is not none { @week.sleep() }
    }
    else => @follow(line, edit rng, edit page)
  }
}
