// The professor's lecture. It's made from her mind alone, and never from the real week.
import ./claims { Claim, Point }
import ./evidence { Label }
import ./professor { Professor }
import ./prose { Page }
import ./remarks

// A point keeps its number for the whole game, even if she drops it and comes back to it.
pub type Lecture { numbered: List<Point> = [], standing: List<Point> = [] }
  claim every method { @numbered.starts_with(old @numbered) }

pub fn Lecture.new() -> Lecture { Lecture {} }

pub fn Lecture.point(self, number: Int) -> Point? {
  if number < 1 { none } else { @numbered.get(number - 1) }
}

pub fn Lecture.number(self, point: Point) -> Int {
  1 + (@numbered.find(point) else panic("a point is numbered before it's spoken"))
}

fn Lecture.recite(self, spoken: [Claim], edit page: Page) {
  for made in spoken.sorted_by(each_claim => @number(each_claim.point)) {
    page.item("{@number(made.point)}. ".pad_start(6), remarks.announcement(made))
  }
}

pub fn speak(edit page: Page, words: Str) { page.item("PROFESSOR: ", words) }

fn sum_up(professor: Professor, edit page: Page) {
  scraps = professor.evidence.fossils.sum(fossil => fossil.remnants.size)
  menu = prose.list(professor.menu().map(dish => "{dish.many}"))
  speak(edit page, match scraps {
    0 => "No scraps, no claims. I am a scientist, not a fortune teller."
    1 => "The menu: {menu}. That explains our one and only scrap."
    2 => "The menu: {menu}. That explains both scraps."
    else => "The menu: {menu}. That explains all {scraps.with_commas()} scraps."
  })
}

// Repeats every claim that she stands by.
pub fn Lecture.repeat(self, professor: Professor, edit page: Page) {
  @recite(professor.claims(), edit page)
  sum_up(professor, edit page)
}

// Tells what has changed since she last spoke.
pub fn Lecture.revise(edit self, professor: Professor, edit page: Page) {
  current = professor.claims()
  points = current.map(made => made.point)
  for point in points { @numbered.push_unique(point) }
  dropped = @standing.filter(point => not points.has(point)).sorted_by(point => @number(point))
  fresh = current.filter(made => not @standing.has(made.point))

  if not dropped.is_empty() {
    speak(edit page, "Ahem. Kindly cross out:")
    for point in dropped {
      page.item("    x ", "{remarks.statement(point)} ({@number(point)})")
    }
  }

  if not fresh.is_empty() {
    speak(
      edit page,
      if @standing.is_empty() {
        "Aha! I can see this creature's whole life before me."
      } else if dropped.is_empty() {
        "Just as I suspected all along! Furthermore:"
      } else {
        "What I meant to say, of course, is:"
      },
    )
    @recite(fresh, edit page)
  } else if dropped.is_empty() and not points.is_empty() {
    speak(edit page, "I need not change a single word.")
  }

  sum_up(professor, edit page)
  @standing = points
}

// Lists one fossil's finds, with the way that she now reads each.
pub fn show_fossil(professor: Professor, fossil: Size, edit page: Page) {
  scraps = professor.evidence.fossils[fossil].remnants.size
  page.say("Dropping {remarks.letter(fossil)}:")
  if scraps == 0 {
    page.item("  ", "Smooth stone right through, without a single scrap.")
  }

  finds = professor.theory.readings.filter(reading => reading.label.fossil == fossil)
  for at, find in finds {
    count = (finds.get(at + 1)?.label.scrap else scraps) - find.label.scrap
    var tags = remarks.tag(find.label)
    if count > 1 {
      tags.add("-{remarks.tag(Label { fossil, scrap: find.label.scrap + count - 1 })}")
    }

    found = prose.counted(count, find.remnant.noun)
    page.item("  {tags.pad_end(6)} ", "{found} (from {remarks.source(find.story)}, she says)")
  }
}
