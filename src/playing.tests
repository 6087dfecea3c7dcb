// Helpers for tests that play the game.
import ./game { Game }

// Types the lines, and returns the reply to the last of them as one unwrapped line.
pub fn reply_to(lines: [Str], seed: u64 = 1) -> Text {
  var game = Game(seed), reply = ""
  for line in lines { reply = game.respond(line).lines.join(" ") }
  reply.words().map(word => "{word}").join(" ")
}

// Types the lines until the game is over, and returns every line that it prints.
pub fn transcript(lines: [Str], seed: u64 = 1) -> List<Text> {
  var game = Game(seed), printed = List<Text>()
  for line in lines {
    if not game.is_over() { printed.extend(game.respond(line).lines) }
  }

  printed
}
