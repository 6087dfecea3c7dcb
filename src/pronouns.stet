// Gives "eat him", "eat her" and "eat its meat" the one form "eat it", if they're about an animal.
import ./subjects
import ./tokens { Token }
import ./vocabulary

const plain_it = Token { text: "it", meaning: :filler }

// Like an aside, these show that the "her" before them owns nothing, unlike that in "her nest".
const unownable_words = vocabulary.word_set(
  "up down all whole in on at for with to i im please today very quick straight anyway myself ? "
    + "before after when as so until if"
)

fn cannot_be_owned(token: Token) -> Bool {
  unownable_words.has(token.text)
    or subjects.is_aside(token)
    or token.meaning is :nearby | :negation
}

// How many of the words after an "eat" stand for an animal, as "all of him" or "its juicy meat" do.
fn stand_in_size(rest: [Token]) -> Int? {
  at = try rest.find_where(token => token.text is not "up" | "down" | "all" | "some" | "of")
  (word, after) = (rest[at].text[..], rest[at + 1..])
  if word is "the" | "its" | "his" | "her" | "their"
      and after.find_where(token => token.meaning is not :filler) is some(noun)
      and after[noun].text == "meat" {
    return at + noun + 2
  }

  if word == "him" or word == "her" and after.first_items(1).all(cannot_be_owned) {
    at + 1
  } else {
    none
  }
}

// `had_animal` says whether "it" meant an animal when the clause began.
pub fn reword(clause: [Token], had_animal: Bool) -> List<Token> {
  // In "my raptor eats the meat", the animal that opens the clause is the one that's eating.
  subject = clause.find_where(token => token.meaning is not :filler)
  var reworded = List<Token>(), has_animal = had_animal, has_dish = false, next = 0
  while clause.get(next) is some(token) {
    is_subject = next == subject

    // In "a T. rex that ate the meat", the rest is about a belly.
    if has_dish and token.meaning is :inside { break }
    reworded.push(token)
    next += 1
    if token.meaning is :food(food, _) {
      has_animal = food.is_animal() and not is_subject
      has_dish = true
    } else if token.names_other_animal() {
      has_animal = not is_subject
    } else if token.meaning is :eat and has_animal and stand_in_size(clause[next..]) is some(size) {
      reworded.push(plain_it)
      next += size
    }
  }

  reworded + clause[next..]
}
