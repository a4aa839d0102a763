import cli
import io
import ./dialog { Left }
import ./game { Game }
import ./narration
import ./opponent { Level }
import ./session { Seat }
import ./town { Town }

// The Limping Correction: a contest between a juicy headline and its correction.
data Options {
  seat: Seat?,             // gossip, clerk or watch (default: ask)
  town: Int?,              // the same number always gives the same town (default: a random one)
  level: Level = :normal,  // how far ahead the computer looks
}

Options is cli.Cli { seat as "ROLE", town as "--town NUMBER", level as "--level" }

// A random town's number is kept short, so that it's easy to type for a rematch.
const random_town_count = 9999

fn run(options: Options) {
  town_number = options.town else (1 + Random.below(random_town_count))
  Console.print(narration.opening(town_number))

  var input = io.stdin()
  seat = options.seat else session.ask_seat(edit input)
  session.play(Game.new(Town.numbered(town_number)), seat, options.level, edit input)
  Console.print("\nFor a rematch in this town, pass --town {town_number}.")
}

fn main() -> u8 {
  options = cli.read<Options>("limping-correction") catch e { return cli.report(e) }
  run(options) catch e {
    match e {
      Left(_) => Console.print("You slip out of town before the vote. Something honks.")
      io.Error(reason) => return io.report(1, "limping-correction: {reason}")
    }
  }

  0
}
