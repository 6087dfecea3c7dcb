// Helpers for tests that play the game.
import ./game { Game }

// Types the lines, and returns the reply to the last of them as one unwrapped line.
pub fn reply_to(lines: [Str], seed: u64 = 1) -> Text {
  var game = Game(seed), reply = ""
  for line in lines { reply = game.respond(line).lines.join(" ") }
  reply.words().map(word => "{word}").join(" ")
}
