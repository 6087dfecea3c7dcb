// The whole game, with no input or output: each line typed gets a page in reply.
import random
import ./animal
import ./life { Life }
import ./museum { Museum }
import ./prose { Page }
import ./splitting

type Stage = choosing | living(Life) | arguing(Museum) | over

pub type Game { stage: Stage, rng: random.Rng }

pub fn Game.new(seed: u64) -> Game { Game { stage: :choosing, rng: random.new(seed) } }

pub fn Game.is_over(self) -> Bool {
  @stage is :over or @stage is :arguing(museum) and museum.is_closed
}

pub fn opening() -> Page {
  var page = Page()
  page.say("DINNER IN DEEP TIME")
  page.say(
    "Eat what you like for a week. Millions of years from now, a professor will work out your "
      + "whole life from your fossil poop. Can she get it right? Can you fool her?"
  )
  page.gap()
  animal.ask(edit page)
  page.gap()
  page
}

pub fn Game.respond(edit self, line: Str) -> Page {
  var page = Page()
  page.gap()
  words = splitting.command_words(line)
  if words is ["quit" | "exit" | "bye"] {
    page.say("The mud closes over your footprints. Goodbye!")
    @stage = :over
  } else if edit @stage is :living(life) {
    life.respond(line, edit @rng, edit page)
    if life.week.today() is none { @stage = :arguing(Museum.open(life, edit @rng, edit page)) }
  } else if edit @stage is :arguing(museum) {
    museum.respond(line, edit page)
  } else if words is not ["help"] and animal.named_in(line) is some(chosen) {
    @stage = :living(Life.begin(chosen, edit page))
  } else {
    animal.ask(edit page)
  }

  page.gap()
  page
}
