// Gives every way of saying what's inside a dish the one form "a fish that ate a snail".
import ./splitting
import ./tokens { Token }

const that_ate: List<Token> = splitting.tokens_in("that ate")

// How many of these words say "in it" or "in its tummy", or the like.
fn closing_size(rest: [Token]) -> Int? {
  words = rest.first_items(4).map(token => token.text[..])
  if words is ["in" | "inside", "its" | "their" | "his" | "her" | "the", ..]
      and words.find_where(
        word => word is "tummy" | "tummies" | "belly" | "bellies" | "stomach" | "stomachs"
      ) is some(last) {
    return last + 1
  }

  match words {
    ["in" | "inside", "it" | "them" | "him" | "her", ..] => 2
    ["inside", "of", "it" | "them" | "him" | "her", ..] => 3
    ["inside", "the" | "a" | "an" | "my" | "its" | "their" | "of", ..] => none  // "inside the cave"
    ["inside", ..] => 1
    else => none
  }
}

// Whether the sentence has moved on from the dish.
fn changes_subject(token: Token) -> Bool {
  token.text is "i" | "me" | "while" | "when" | "before" | "because" | "so"
}

// Whether the words after a pause carry on a list, as in "with a snail and a leaf inside".
fn continues_list(pause: Token, rest: [Token]) -> Bool {
  pause.text is "and" | ","
    and rest.first_where(token => token.meaning is not :filler)?.meaning
      is some(:amount(_) | :food(_, _))
}

// Rewords "with ... inside". Each food in its list is in the one before, as in the diary.
fn reword_withs(tokens: [Token]) -> List<Token> {
  var rewrites = Map<Int, List<Token>>(), has_dish = false
  var open = List<Int>()  // Where each unclosed "with" is, and each pause in its list.
  for at, token in tokens {
    if rewrites.has(at) { continue }
    if not open.is_empty() and closing_size(tokens[at..]) is some(size) {
      for closing in at..at + size { rewrites[closing] = [] }
      while open.pop() is some(joint) {
        rewrites[joint] = that_ate
        if tokens[joint].text == "with" { break }
      }
    } else if token.text == "with" {
      if has_dish { open.push(at) }
    } else if token.is_pause() {
      if not open.is_empty() and continues_list(token, tokens[at + 1..]) {
        open.push(at)
      } else {
        open.clear()
      }

      has_dish = has_dish and token.text == "," and tokens.get(at + 1)?.text == "with"
    } else if changes_subject(token) or token.text is "has" | "have" | "had" {
      open.clear()  // In "figs with a fish that has a snail inside", "inside" goes with "has".
    } else if token.is_food_or_animal() {
      has_dish = true
    }
  }

  var reworded = List<Token>()
  for at, token in tokens {
    if rewrites.get(at) is some(words) { reworded.extend(words) } else { reworded.push(token) }
  }

  reworded
}

fn opens_belly(rest: [Token]) -> Bool {
  rest is [that, ate, ..] and that.meaning is :inside and ate.meaning is :eat
}

// How many words at the start of `rest` tell of a belly's contents, if any do.
fn belly_size(rest: [Token]) -> Int {
  if rest.first()?.meaning is not some(:inside) { return 0 }
  size = rest.find_where(token => {
    changes_subject(token) or token.meaning is :pause | :place(_) | :nearby
  }) else rest.size

  if opens_belly(rest) or rest[..size].any(Token.is_food) { size } else { 0 }
}

// Leaves out what would make a separate meal of a belly's contents: a comma before them, or the
// contents themselves if the animal is no food.
pub fn reword(line: [Token]) -> List<Token> {
  tokens = reword_withs(line)
  var kept = List<Token>(), is_no_food = false, belly_end = 0
  for at, token in tokens {
    if at >= belly_end and is_no_food { belly_end = at + belly_size(tokens[at..]) }
    is_comma = token.text == "," and kept.last() is some(dish) and (dish.is_food() or is_no_food)
    if at < belly_end or is_comma and opens_belly(tokens[at + 1..]) { continue }
    kept.push(token)
    if token.names_other_animal() {
      is_no_food = true
    } else if changes_subject(token) or token.meaning is :food(_, _) | :pause | :eat {
      is_no_food = false
    }
  }

  kept
}
