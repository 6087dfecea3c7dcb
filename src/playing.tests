// Helpers for tests that play the game.
import ./game { Game }
import ./world { Food }

// A week that leaves one dropping, with a shiny scale and a spiral shell.
pub const fish_supper = ["1", "eat a fish that ate a snail", "skip"]

pub fn game_after(lines: [Str], seed: u64 = 1) -> Game {
  var game = Game(seed)
  for line in lines { _ = game.respond(line) }
  game
}

// Types the lines, and returns the reply to the last of them as one unwrapped line.
pub fn reply_to(lines: [Str], seed: u64 = 1) -> Text {
  last = lines.size - 1
  var game = game_after(lines[..last], seed)
  reply = game.respond(lines[last]).lines.join(" ")
  reply.words().map(word => "{word}").join(" ")
}

// Types the lines until the game is over, and returns every line that it prints.
pub fn transcript(lines: [Str], seed: u64 = 1) -> List<Text> {
  var game = Game(seed), printed = List<Text>()
  for line in lines {
    if not game.is_over() { printed.extend(game.respond(line).lines) }
  }

  printed
}

pub type Small = Int where 0 <= it <= 20

// A line that's typed at the museum.
pub type Asked =
  | dig
  | why(Small)
  | challenge(Small)
  | suggest(Food)
  | undo
  | trace(Small)
  | lecture
  | scraps
  | nonsense(Text)

pub fn Asked.line(self) -> Text {
  match self {
    :dig => "dig"
    :why(number) => "why {number}"
    :challenge(number) => "challenge {number}"
    :suggest(dish) => "I ate {dish.many}"
    :undo => "undo"
    :trace(number) => "trace a{number}"
    :lecture => "lecture"
    :scraps => "scraps"
    :nonsense(text) => text
  }
}
