// Tells whether a line asks for a dig, and for which day.
import ../digestion { Day }
import ../spelling
import ../tokens { clauses_of }
import ./lines { Line }
import ./questions { has_question }

// "No, dig" does, but "don't dig" and "how do I dig" don't. `is_offer` says whether the line
// offers food.
pub fn asks_to_dig(line: Line, is_offer: Bool) -> Bool {
  line.tokens.first()?.text == "another" or clauses_of(line.tokens).any(clause => {
    clause.find_where(token => token.text == "dig") is some(at)
      and not clause[..at].any(token => token.meaning is :negation)
      and not has_question(clause[..at], is_offer)
  })
}

// The days that a word could be short for, or a slip for. It's none if it's nothing like a day.
pub fn days_like(word: Str) -> List<Day>? {
  close = Day.all.filter(day => {
    word.size >= 3 and day.name.starts_with(word) or spelling.slips_from(day.name, word) is not none
  })

  if not close.is_empty() { return close }
  if not word.trim_suffix("s").ends_with("day") or word.size <= 4 { return none }
  Day.all.filter(day => day.name[0] == word[0])
}
