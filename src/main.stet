import cli
import ./game { Game }
import ./town { Town }
import ./town_map

// The Limping Correction: a contest between a juicy headline and its correction.
data Options {
  town: Int?,  // the same number always gives the same town (default: a random one)
}

Options is cli.Cli { town as "--town NUMBER" }

// A random town's number is kept short, so that it's easy to type for a rematch.
const random_town_count = 9999

fn main() -> u8 {
  options = cli.read<Options>("limping-correction") catch e { return cli.report(e) }
  town = Town.numbered(options.town else (1 + Random.below(random_town_count)))
  Console.print(town_map.draw(Game.new(town)))
  Console.print(town_map.legend)
  0
}
