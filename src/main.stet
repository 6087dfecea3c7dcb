// Dinner in Deep Time: be a dinosaur for a week, then hear what a professor makes of the droppings.
import cli
import io
import ./game { Game }
import ./prose { Page }

// Be a dinosaur for a week, then hear a professor explain your fossil droppings.
data Options {
  seed: u64?,  // the same number and the same typing give the same game
}

Options is cli.Cli { seed as "--seed NUMBER" }

fn show(page: Page) { io.write_stdout(page.lines.join("\n") + "\n") }

fn play(seed: u64) {
  var playing = Game(seed), input = io.stdin()
  show(game.opening())
  while not playing.is_over() {
    line = input.read_line() else return
    show(playing.respond(line.utf8_lossy()))
  }
}

fn main() -> u8 {
  options = cli.read<Options>("dinner") catch e { return cli.report(e) }
  play(options.seed else Random.bytes(8).load_le64(0)) catch e {
    return io.report(1, "dinner: {e}")
  }

  0
}
