// Keeping the Island Lit: reads a command from each line of input, and prints the reply.
import cli
import io
import ./briefing
import ./manual
import ./season { Season }
import ./session

// Run an island's power station until the supply ship comes. Type 'help' in the game.
data Options {
  seed: Int?,  // replay the weather and luck of this number
}

Options is cli.Cli { seed as "--seed N" }

fn play(seed: Int) {
  var game = Season(seed), input = io.stdin()
  Console.print("{manual.welcome(seed)}\n\n{briefing.status(game)}\n")
  while input.read_line() is some(bytes) {
    line = bytes.utf8_lossy()
    if line.is_blank() { continue }

    // allow(slow-guard): it looks at five neighborhoods for each line that's typed.
    reply = session.respond(edit game, line)
    Console.print("{reply.text}\n")
    if reply.is_last { return }
  }
}

fn main() -> u8 {
  options = cli.read<Options>("island") catch e { return cli.report(e) }
  play(options.seed else Random.below(1_000_000)) catch e { return io.report(2, "island: {e}") }
  0
}
