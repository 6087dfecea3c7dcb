// Tells a plain UNDO from other talk of taking something back.
import ../vocabulary

// The words have "undo", or "take" and then "back".
pub fn speaks_of_undoing(words: [Text]) -> Bool {
  claim result
    == (words.has("undo")
      or any at, word in words { word == "take" and words[at + 1..].has("back") })

  words.has("undo") or words.find("take") is some(at) and words[at + 1..].has("back")
}

// "Undo it" takes a step back, but "undo everything" and "undo the dig" ask for more than that.
pub fn is_plain_undo(line: Str, words: [Text]) -> Bool {
  vocabulary.gist(line) is "undo" | "undo that" | "take back" | "take that back"
    and not words.any(word => word is "all" | "everything")
}
