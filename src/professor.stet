// The professor's mind. Fossils are all that she's ever given, so she can't know the real week.
import ./claims { Claim, Point }
import ./digestion { Fossil }
import ./doubts
import ./evidence { Evidence, Reading, is_about, is_sound }
import ./theory { Theory }
import ./world { Food, Remnant }

pub type Professor {
  pub readonly evidence: Evidence,
  pub readonly theory: Theory,
  doubts: List<Point> = [],  // The newest comes first, and wins if two of them conflict.
}
  // Each of her readings is of a scrap that she has been shown, and blames a dish on her menu.
  claim every reading in @theory.readings {
    is_sound(reading, @evidence.fossils) and @theory.menu.has(reading.story.dish)
  }

  // She accounts for every scrap in every fossil so far.
  claim every at, fossil in @evidence.fossils {
    every remnant in fossil.remnants {
      any reading in @theory.readings { is_about(reading, at, remnant) }
    }
  }

pub fn Professor.new() -> Professor {
  claim result.evidence.fossils.is_empty()

  Professor { evidence: Evidence(), theory: Theory {} }
}

pub fn Professor.examine(edit self, fossil: Fossil) {
  claim @evidence.fossils == old @evidence.fossils + [fossil]

  @evidence.add(fossil)
  @theory = theory.simplest(doubts.heed(@doubts, @evidence.clues), favored: @theory.menu)
}

pub type Answer = gives_way | stands_firm(clincher: Reading)

pub fn Professor.challenge(edit self, point: Point) -> Answer {
  claim identical(@evidence, old @evidence)

  // If she gives way, nothing in her new theory leads to the point.
  claim if result is :gives_way {
    every reading in @theory.readings { not point.follows_from(reading) }
  }

  // She stands firm only on a scrap that leads to the point however it's read.
  claim if result is :stands_firm(clincher) {
    identical(self, old self) and is_sound(clincher, @evidence.fossils) and every other: Reading {
      if other.label == clincher.label and is_sound(other, @evidence.fossils) {
        point.follows_from(other)
      }
    }
  }

  if doubts.clincher(@evidence.clues, point) is some(clincher) { return :stands_firm(clincher) }
  @doubts.retain(doubt => doubt != point)
  @doubts.insert(0, point)
  @theory = theory.simplest(doubts.heed(@doubts, @evidence.clues), favored: @theory.menu)
  :gives_way
}

pub fn Professor.claims(self) -> List<Claim> {
  // Every claim follows from a sound reading of a scrap that she has been shown.
  claim every made in result {
    is_sound(made.grounds, @evidence.fossils) and made.point.follows_from(made.grounds)
  }

  // So a point that she has given up can't be among them.
  claim every made in result { @theory.readings.has(made.grounds) }

  claims.made_from(@theory)
}
