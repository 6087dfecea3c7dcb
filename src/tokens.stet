// A word in a line, and the small questions that the rules for reading a line share.
import ./spelling
import ./vocabulary { Word }

// A word as it was typed, for the rules that go by more than its meaning.
pub data Token { text: Text, meaning: Word }

pub fn Token.names_other_animal(self) -> Bool {
  @meaning is :unknown(name) and spelling.is_other_animal(name)
}
