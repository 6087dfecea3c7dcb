// Checks the professor against the slow model, with any fossils and any kind of challenge.
import random
import ./claims { Point }
import ./digestion { Fossil }
import ./evidence { Reading }
import ./professor { Professor }
import ./slow_professor { Guess, SlowProfessor, place_of }
import ./world { Food, Remnant }

type Move =
  | dig(List<Remnant>)
  | dig_all_but(List<Remnant>)  // These are the large fossils.
  | challenge(Point)
  | challenge_claim(u8)  // This picks one of the claims that she's making.

type Moves = List<Move> where it.size <= 16

fn guess_in(reading: Reading) -> Guess {
  Guess { dish: reading.story.dish, source: reading.story.innermost() }
}

// `twin` is told all that `real` is, apart from the challenges to a favorite.
data Pair { real: Professor, twin: Professor, slow: SlowProfessor = SlowProfessor {} }

fn Pair.new() -> Pair { Pair { real: Professor(), twin: Professor() } }

fn Pair.dig(edit self, remnants: [Remnant]) {
  menu = @real.theory.menu
  @real.examine(Fossil { remnants })
  @twin.examine(Fossil { remnants })
  @slow.examine(remnants)
  @expect_agreement(menu)
}

fn Pair.challenge(edit self, point: Point) {
  menu = @real.theory.menu
  gives_way = @slow.challenge(point)
  expect (@real.challenge(point) is :gives_way) == gives_way
  if point is not :named_for(_) { _ = @twin.challenge(point) }
  @expect_agreement(menu)
}

fn Pair.expect_agreement(self, earlier_menu: [Food]) {
  (menu, readings) = (@real.theory.menu, @real.theory.readings)
  expect @real.theory == @twin.theory
  expect @slow.is_shortest(menu)
  if @slow.is_shortest(earlier_menu) { expect Set.of(menu) == Set.of(earlier_menu) }

  // No reading leads her back to a point that she's been talked out of.
  (finds, heeded) = (@slow.open_finds(), @slow.heeded())
  expect readings.size == finds.size
  for at, reading in readings {
    expect finds[at].has(guess_in(reading))
    expect reading.place == place_of(reading.story.dish, heeded)
  }

  for made in @real.claims() { expect guess_in(made.grounds).leads_to(made.point, heeded) }

  named = @real.claims().filter(made => made.point is :named_for(_)).first()?.grounds.story.dish
  expect named == @slow.favorite(readings.map(reading => reading.story.dish))
}

test "after any digs and challenges, her menu fits every scrap and no shorter one does" (
  moves: Moves,
) {
  var pair = Pair()
  for move in moves {
    match move {
      :dig(remnants) => pair.dig(remnants)
      :dig_all_but(missing) => pair.dig(Remnant.all.filter(remnant => not missing.has(remnant)))
      :challenge(point) => pair.challenge(point)
      :challenge_claim(pick) => {
        standing = pair.real.claims()
        if not standing.is_empty() { pair.challenge(standing[pick % standing.size].point) }
      }
    }
  }
}

// Generated moves are mostly few, so these games are always long, with fossils of every size.
test "she agrees with the model through seven digs and many challenges" (seed: u16) {
  var pair = Pair(), rng = random.new(seed)
  for _ in 0..7 {
    pair.dig(rng.sample(Remnant.all, Size(1 + rng.below(1 + rng.below(Remnant.all.size)))))
    for _ in 0..rng.below(5) {
      pair.challenge((rng.choice(pair.real.claims()) else panic("there's a scrap")).point)
    }
  }
}
