// Finds the name that a misspelled word was meant to be.
import ./vocabulary { Word, foods, other_animal_names, word_set }

// Whether changing, adding or dropping at most `slips` letters turns one word into the other.
fn is_within(slips: Int, typed: [u8], name: [u8]) -> Bool {
  same = typed.common_prefix(name).size
  (left, right) = (typed[same..], name[same..])
  if left.is_empty() or right.is_empty() { return left.size + right.size <= slips }
  slips > 0
    and (is_within(slips - 1, left[1..], right[1..])
      or is_within(slips - 1, left[1..], right)
      or is_within(slips - 1, left, right[1..]))
}

// How many letters the word is off from the name, or none if it's too far to be a misspelling.
// Dinosaurs are hard to spell, so a long name may be a little off. A short one has to be exact.
pub fn slips_from(name: Str, word: Str) -> Int? {
  most = if name.size >= 11 { 3 } else if name.size >= 9 { 2 } else { 1 }
  if name.size < 6 or word.get(0) != name.get(0) { return none }
  if (word.size - name.size).abs() > most or not is_within(most, word, name) { return none }
  for slips in 0..most {
    if is_within(slips, word, name) { return slips }
  }

  most
}

// These are close to a food's name, but aren't misspellings of it.
const everyday_words = word_set(
  "inspect insert infect inject mamma mammas selfish flowed flowery musses scrimp vegetate "
    + "vegetates vegetated"
)

// The name of a food that's closest to the word, unless another animal's name is closer still.
fn closest_food_name(word: Str) -> Text? {
  if everyday_words.has(word) { return none }
  near = foods.filter_map((name, _) => { (try slips_from(name, word), name) })
  (slips, closest) = try near.min_by(candidate => candidate.0)
  is_other = other_animal_names.any(name => slips_from(name, word) is some(off) and off < slips)
  if is_other { none } else { closest }
}

const other_animals_by_initial = other_animal_names.keys().group_by(name => name[0])

fn closest_other_animal(word: Str) -> Text? {
  if other_animal_names.has(word) { return word }
  names = try other_animals_by_initial.get(try word.get(0))
  near = names.filter_map(name => { (try slips_from(name, word), name) })
  (try near.min_by(candidate => candidate.0)).1
}

// Whether a word that's no food names one of the other animals, perhaps misspelled.
pub fn is_other_animal(word: Str) -> Bool { closest_other_animal(word) is not none }

// Whether two words name the same one of the other animals, as "spino" and "spinasaurus" do.
pub fn is_same_animal(first: Str, second: Str) -> Bool {
  closest_other_animal(first) is some(one)
    and closest_other_animal(second) is some(other)
    and (one.starts_with(other) or other.starts_with(one))
}

// The name that the word is a misspelling of, or else the word itself.
pub fn spelled_right(word: Str) -> Text {
  closest_food_name(word) else closest_other_animal(word) else "{word}"
}

pub fn meaning_of(word: Str) -> Word {
  if vocabulary.exact_meaning_of(word) is some(meaning) { return meaning }
  if closest_food_name(word) is some(name) and foods.get(name) is some(food) {
    return :food(food, :one)
  }

  :unknown(word)
}
