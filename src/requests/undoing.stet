// Tells a plain UNDO from other talk of taking something back.
import ./lines { Line }

// The words have "undo", or "take" and then "back".
pub fn speaks_of_undoing(words: [Text]) -> Bool {
  claim result
    == (words.has("undo")
      or any at, word in words { word == "take" and words[at + 1..].has("back") })

  words.has("undo") or words.find("take") is some(at) and words[at + 1..].has("back")
}

// "Undo it" takes a step back, but "undo everything" and "undo the dig" ask for more than that.
pub fn is_plain_undo(line: Line) -> Bool {
  line.gist() is "undo" | "undo that" | "take back" | "take that back"
    and not line.says("all everything")
}
