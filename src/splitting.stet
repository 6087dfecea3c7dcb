// Splits a line into words, and makes tokens of those.
import unicode
import ./names
import ./spelling { meaning_of }
import ./tokens { Token }
import ./vocabulary { Word, says_i, word_set }

// Writes "a raptor's egg" as "a raptor egg", so that the raptor isn't taken for a plural.
fn without_owners(line: Str) -> Text {
  var plain = line.replace("’", "'")
  for ending in ["'s", "s'"] {
    for part in ["egg", "leaf", "leaves"] { plain = plain.replace("{ending} {part}", " {part}") }
  }

  plain
}

// A line's words in lower case, with "," for any punctuation that ends a clause. A question keeps
// its "?" as a last word. "T. rex" is just "rex", whatever comes between the two. "So I" starts
// a clause, with or without its comma.
pub fn split(line: Str) -> List<Text> {
  chars = without_owners(unicode.lower(line).replace("long-neck", "longneck")).char_list()
  var spaced = ""
  for at, char in chars {
    is_in_number = at > 0 and chars[at - 1].is_digit() and chars.get(at + 1)?.is_digit() == true
    match char {
      '\'' => {}
      ',' if is_in_number => {}
      '?' => spaced.add(" ? , ")
      ',' | '.' | ';' | '!' | '&' | '+' => spaced.add(" , ")
      else => spaced.push_char(if unicode.is_letter(char) or char.is_digit() { char } else { ' ' })
    }
  }

  var words = List<Text>()
  for word in spaced.words() {
    if word.starts_with("rex") {
      if words.last_items(2) is ["t", ","] { _ = words.pop() }
      if words.last() == "t" { _ = words.pop() }
    }

    if says_i(word) and words.last_items(2) is [before, "so"] and before != "," {
      words.insert(words.size - 1, ",")
    }

    words.push(word)
  }

  words
}

pub fn is_mark(word: Str) -> Bool { word is "," | "?" }

pub fn without_marks(typed: [Text]) -> List<Text> { typed.filter(word => not is_mark(word)) }

pub fn command_words(line: Str) -> List<Text> { without_marks(split(line)) }

const trimmings = word_set("please now ok okay i im am want to lets the my this it all everything")

// What's left of a command without its trimmings: "I'm done now" is just "done". A question
// keeps its "?".
pub fn gist(typed: [Text]) -> Text {
  typed.filter(word => word != "," and not trimmings.has(word)).join(" ")
}

// A name is one token, even if it was typed as two words.
pub fn tokens_of(typed: [Text]) -> List<Token> {
  var tokens = List<Token>()
  for at, text in typed {
    // "I want a fish" is a meal, but "I want to see a fish" isn't.
    is_helper = text is "want" | "have" | "has" | "had" | "try" and typed.get(at + 1) == "to"
    is_a_bit = text == "bit" and typed.get(at - 1) is some("a" | "little" | "tiny")
    token = Token { text, meaning: if is_helper or is_a_bit { :filler } else { meaning_of(text) } }
    if edit tokens.last() is some(last) and names.joined(last, token) is some(name) {
      last = name
    } else {
      tokens.push(token)
    }
  }

  tokens
}

pub fn tokens_in(line: Str) -> List<Token> { tokens_of(split(line)) }

pub fn words_in(line: Str) -> List<Word> { tokens_in(line).map(token => token.meaning) }
