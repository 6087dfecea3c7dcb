// Checks the professor against the slow model, with any fossils, challenges and suggestions.
import random
import ./claims { Point }
import ./digestion { Fossil }
import ./evidence { Label, Reading }
import ./professor { Professor }
import ./slow_professor { Guess, SlowProfessor, place_of }
import ./world { Food, Remnant }

type Move =
  | dig(List<Remnant>)
  | dig_all_but(List<Remnant>)  // These are the large fossils.
  | challenge(Point)
  | challenge_claim(u8)  // This picks one of the claims that she's making.
  | suggest(Food)

type Moves = List<Move> where it.size <= 16

fn guess_in(reading: Reading) -> Guess {
  Guess {
    dish: reading.story.dish,
    source: reading.story.innermost(),
    depth: reading.story.swallowed.size,
  }
}

// `twin` is told all that `real` is, apart from the challenges to a favorite.
data Pair { real: Professor, twin: Professor, slow: SlowProfessor = SlowProfessor {} }

fn Pair.new() -> Pair { Pair { real: Professor(), twin: Professor() } }

fn Pair.dig(edit self, remnants: [Remnant]) {
  menu = @real.theory.menu
  @real.examine(Fossil { remnants })
  @twin.examine(Fossil { remnants })
  @slow.examine(remnants)
  @expect_agreement(menu)
}

fn Pair.challenge(edit self, point: Point) {
  menu = @real.theory.menu
  gives_way = @slow.challenge(point)
  expect (@real.challenge(point) is :gives_way) == gives_way
  if point is not :named_for(_) { _ = @twin.challenge(point) }
  @expect_agreement(menu)
}

fn Pair.suggest(edit self, dish: Food) {
  menu = @real.theory.menu
  accepts = @slow.suggest(dish)
  expect @real.suggest(dish) == accepts and @real.theory.menu.has(dish) == accepts
  _ = @twin.suggest(dish)
  @expect_agreement(menu)
}

fn Pair.labels(self) -> List<Label> {
  var labels = List<Label>()
  for fossil, shown in @real.evidence.fossils {
    for scrap in 0..shown.remnants.size { labels.push(Label { fossil, scrap }) }
  }

  labels
}

fn Pair.expect_agreement(self, earlier_menu: [Food]) {
  (menu, readings) = (@real.theory.menu, @real.theory.readings)
  expect @real.theory == @twin.theory
  expect @slow.is_shortest(menu)
  if @slow.is_shortest(earlier_menu) { expect Set.of(menu) == Set.of(earlier_menu) }

  // She reads each tag as the model does, so none leads back to a point that she's given up.
  (labels, guesses, heeded) = (@labels(), @slow.readings(menu), @slow.heeded().doubts)
  expect readings.map(find => find.label) == @slow.first_tags(guesses).map(tag => labels[tag])
  for at, label in labels {
    reading = @real.reading_of(label) else panic("the scrap is on her table")
    expect guess_in(reading) == guesses[at]
    expect reading.place == place_of(reading.story.dish, heeded)
  }

  for made in @real.claims() { expect guess_in(made.grounds).leads_to(made.point, heeded) }

  named = @real.claims().filter(made => made.point is :named_for(_)).first()?.grounds.story.dish
  expect named == @slow.favorite(readings.map(reading => reading.story.dish))
}

test "after any digs, challenges and suggestions, her menu fits every scrap and no shorter one does" (
  moves: Moves,
) {
  var pair = Pair()
  for move in moves {
    match move {
      :dig(remnants) => pair.dig(remnants)
      :dig_all_but(missing) => pair.dig(Remnant.all.filter(remnant => not missing.has(remnant)))
      :challenge(point) => pair.challenge(point)
      :suggest(dish) => pair.suggest(dish)
      :challenge_claim(pick) => {
        standing = pair.real.claims()
        if not standing.is_empty() { pair.challenge(standing[pick % standing.size].point) }
      }
    }
  }
}

// Generated moves are mostly few, so these games are always long, with fossils of every size.
test "she agrees with the model through seven digs and many challenges" (seed: u16) {
  var pair = Pair(), rng = random.new(seed)
  for _ in 0..7 {
    pair.dig(rng.sample(Remnant.all, Size(1 + rng.below(1 + rng.below(Remnant.all.size)))))
    for _ in 0..rng.below(5) {
      pair.challenge((rng.choice(pair.real.claims()) else panic("there's a scrap")).point)
    }
  }
}

// These are the scraps that several dishes compete for.
const contested: List<List<Remnant>> = [
  [:pebbly_scale, :fig_seed, :nutshell, :pine_seed, :berry_seed],
  [:wing_shell, :spiral_shell, :shiny_scale, :lily_seed, :rough_scale],
  [:armor_scale, :tiny_scale, :wing_shell, :berry_seed, :shiny_scale],
  [:crab_shell, :clam_shell, :spiral_shell, :rough_scale],
]

test "she agrees with the model when many suggestions compete for a few scraps" (seed: u16) {
  var pair = Pair(), rng = random.new(seed)
  kinds = contested[rng.below(contested.size)]
  for _ in 0..3 {
    pair.dig(
      List
        .filled_by(Size(1 + rng.below(6)), _ => kinds[rng.below(kinds.size)])
        .sorted_by(kind => Int(kind))
    )
    plausible = pair.slow.kinds.flat_map(guesses => guesses.map(guess => guess.dish))
    for _ in 0..rng.below(10) {
      if rng.chance(0.75) {
        pair.suggest(plausible[rng.below(plausible.size)])
      } else {
        pair.challenge((rng.choice(pair.real.claims()) else panic("there's a scrap")).point)
      }
    }
  }
}
