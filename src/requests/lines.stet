// A line that's typed at the museum. It's split once, and nothing goes back to its text.
import ../splitting
import ../tokens { Token }

pub type Line {
  pub readonly words: List<Text>,    // A command only has to be among these.
  pub readonly tokens: List<Token>,  // These have the clauses, and the names of foods and places.
}

pub fn Line.new(text: Str) -> Line {
  claim result.words == splitting.command_words(text)

  typed = splitting.split(text)
  Line { words: splitting.without_marks(typed), tokens: splitting.tokens_of(typed) }
}

pub fn Line.says(self, any_of: Str) -> Bool { any_of.words().any(word => @words.has(word)) }

pub fn Line.gist(self) -> Text { splitting.gist(@tokens.map(token => token.text)) }
