import cli
import ./game { Game }
import ./narration
import ./opponent { Level }
import ./session
import ./town { Town }

// The Limping Correction: a contest between a juicy headline and its correction.
data Options {
  town: Int?,              // the same number always gives the same town (default: a random one)
  level: Level = :normal,  // how far ahead the computer looks
}

Options is cli.Cli { town as "--town NUMBER", level as "--level" }

// A random town's number is kept short, so that it's easy to type for a rematch.
const random_town_count = 9999

fn main() -> u8 {
  options = cli.read<Options>("limping-correction") catch e { return cli.report(e) }
  town_number = options.town else (1 + Random.below(random_town_count))
  Console.print(narration.opening(town_number))
  session.play(Game.new(Town.numbered(town_number)), options.level)
  0
}
