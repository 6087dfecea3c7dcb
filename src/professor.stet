// The professor's mind. Fossils are all that she's ever given, so she can't know the real week.
import ./claims { Claim }
import ./digestion { Fossil }
import ./evidence { Evidence, Reading, is_about, is_sound }
import ./theory { Theory }
import ./world { Food, Remnant }

pub type Professor { pub readonly evidence: Evidence, pub readonly theory: Theory }
  // Each of her readings is of a scrap that she has been shown, and blames a dish on her menu.
  claim every reading in @theory.readings {
    is_sound(reading, @evidence.fossils) and @theory.menu.has(reading.story.dish)
  }

  // She accounts for every scrap in every fossil so far.
  claim every at, fossil in @evidence.fossils {
    every remnant in fossil.remnants {
      any reading in @theory.readings { is_about(reading, at, remnant) }
    }
  }

pub fn Professor.new() -> Professor {
  claim result.evidence.fossils.is_empty()

  Professor { evidence: Evidence(), theory: Theory {} }
}

pub fn Professor.examine(edit self, fossil: Fossil) {
  claim @evidence.fossils == old @evidence.fossils + [fossil]

  @evidence.add(fossil)
  @theory = theory.simplest(@evidence.clues, favored: @theory.menu)
}

pub fn Professor.claims(self) -> List<Claim> {
  // Every claim follows from a sound reading of a scrap that she has been shown.
  claim every made in result {
    is_sound(made.grounds, @evidence.fossils) and made.point.follows_from(made.grounds)
  }

  claims.made_from(@theory)
}
