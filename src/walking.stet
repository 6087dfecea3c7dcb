// Tells where the player is going from the landmarks that they leave or pass.
import ./tokens { Token }
import ./vocabulary
import ./world { Place }

const walking_words = vocabulary.word_set(
  "away go goes going went come comes coming came walk walks walking walked run runs running ran "
    + "wander wanders wandering wandered stomp stomps stomping stomped move moves moving moved "
    + "swim swims swimming swam fly flies flying flew flee flees fleeing fled escape escapes "
    + "escaping escaped head heading headed travel traveled climb climbing climbed crawl crawled "
    + "jump jumped hop hopped race raced rush rushed hurry hurried dash dashed march marched roam "
    + "sneak creep stroll sprint gallop tiptoe step wade return returned retreat leave left "
    + "chase chases chasing chased"
)

pub fn is_walking_word(token: Token) -> Bool { walking_words.has(token.text) }

fn is_heading(token: Token) -> Bool {
  token.text is "to" | "into" | "onto" | "toward" | "towards" | "up" | "down" | "through" | "across"
}

const leaving_words = vocabulary.word_set(
  "leave leaves leaving left flee flees fleeing fled escape escapes escaping escaped"
)

// Whether a place that comes after these words is being left, as in "I leave the volcano".
fn is_left(before: [Token]) -> Bool {
  before.last_where(token => token.text is not "the" | "this" | "my") is some(verb)
    and verb.meaning is :unknown(text)
    and leaving_words.has(text)
}

// What carries from one clause to the next, as in "run from the volcano and the swamp".
pub type Walk { is_walking: Bool, is_landmark: Bool = false }

// A line can open in the middle of a walk: "From the beach, I go to the forest".
pub fn Walk.new(line: [Token]) -> Walk {
  Walk {
    is_walking: line.first()?.text == "from"
      and line.any(token => is_walking_word(token) or is_heading(token)),
  }
}

// The last place in the clause, apart from any that a walk leaves, or goes "from" or "near".
pub fn Walk.destination(edit self, clause: [Token]) -> Place? {
  if not clause.all(token => token.meaning is :filler | :place(_)) { @is_landmark = false }
  if clause.first()?.text != "from" and clause.any(token => token.meaning is :food(_, _) | :sleep) {
    @is_walking = false
  }

  var goal: Place? = none, is_meal = false
  for at, token in clause {
    if token.text is "i" | "while" | "as" { is_meal = false }
    match token.meaning {
      :negation => break
      :place(place) => if not @is_landmark and not is_left(clause[..at]) {
        goal = place
        @is_walking = true
      }
      :eat => {
        is_meal = true
        @is_walking = goal is not none
        @is_landmark = false
      }
      :sleep => @is_walking = goal is not none
      :nearby if token.text is "from" | "near" => @is_landmark = @is_walking
      else => {
        // In "eat a fish that came from the swamp", the walk was the fish's.
        if is_walking_word(token) and not is_meal { @is_walking = true }
        is_near_to = clause.get(at - 1)?.text == "near"
        if is_walking_word(token) or token.text == "i" or is_heading(token) and not is_near_to {
          @is_landmark = false
        }
      }
    }
  }

  goal
}
