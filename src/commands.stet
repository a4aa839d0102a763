// Reads what the player types. Whether a visit is allowed is for the game to say.
import ./cascade
import ./game { Game, Visit }
import ./post { Correction, Messenger }
import ./rehearsal { Step }
import ./story { Version }
import ./town { Resident }

pub type Query = map | moves | forecast | who(Resident) | hint | help

pub type Command =
  | visit(Visit)
  | end
  | query(Query)
  // What follows "try" is left for `parse_step`, since its defaults come from the real game.
  | rehearse(first_step: Text?)
  | back
  | keep
  | drop
  | quit

pub table Mistake  | message: Str {
  unknown_command  | "That isn't a command. Type help to see them."
  unknown_resident | "Nobody of that name lives here. A first letter will do."
  unknown_version  | "Name a version by its number of geese, such as 3."
  bad_tell         | "Type: tell NAME [GEESE], as in: tell agnes"
  bad_embellish    | "Type: embellish NAME, as in: embellish agnes"
  bad_correct      | "Type: correct NAME GEESE [via NAME], as in: correct agnes 3"
  bad_who          | "Type: who NAME, as in: who agnes"
  not_a_step       | "Only a visit or end can follow try."
}

pub fn parse(line: Str, game: Game) -> Command {
  lowered = line.lower_ascii()
  words = lowered.words().list()
  match words {
    ["tell" | "t", ..] => :visit(parse_tell(words[1..], game))
    ["embellish" | "em", name] => :visit(:embellish(parse_resident(name)))
    ["embellish" | "em", ..] => fail Mistake.bad_embellish
    ["correct" | "c", ..] => :visit(parse_correct(words[1..], game))
    ["end"] => :end
    ["map"] => :query(:map)
    ["moves"] => :query(:moves)
    ["forecast"] => :query(:forecast)
    ["who", name] => :query(:who(parse_resident(name)))
    ["who", ..] => fail Mistake.bad_who
    ["hint"] => :query(:hint)
    ["help" | "?"] => :query(:help)
    ["try"] => :rehearse(none)
    ["try", ..] => :rehearse(words[1..].join(" "))
    ["back"] => :back
    ["keep"] => :keep
    ["drop"] => :drop
    ["quit"] => :quit
    else => fail Mistake.unknown_command
  }
}

pub fn parse_step(line: Str, game: Game) -> Step {
  match parse(line, game) {
    :visit(visit) => :visit(visit)
    :end => :end
    else => fail Mistake.not_a_step
  }
}

fn parse_tell(words: [Str], game: Game) -> Visit {
  match words {
    [name] => {
      listener = parse_resident(name)
      :tell(listener, likeliest_version(game, listener))
    }
    [name, geese] => :tell(parse_resident(name), parse_version(geese))
    else => fail Mistake.bad_tell
  }
}

// The juiciest version that the listener would take. Failing that, it's one that they've at least
// heard of, so that the refusal makes sense.
fn likeliest_version(game: Game, listener: Resident) -> Version {
  versions = game.versions()
  versions.last_where(version => game.refusal(:tell(listener, version)) is none)
    else versions.last_where(
      version => cascade.voices(game.town, game.record, listener, version).believing > 0
    )
    else game.newest
}

fn parse_correct(words: [Str], game: Game) -> Visit {
  [name, geese, ..] = words else fail Mistake.bad_correct
  listener = parse_resident(name)
  version = parse_version(geese)
  messenger: Messenger = match words[2..] {
    // If nobody can carry it, the game refuses the Clerk and says why.
    [] => game.best_messenger(listener, version) else :clerk
    ["via", "clerk"] | ["via", "the", "clerk"] => :clerk
    ["via", friend] => :friend(parse_resident(friend))
    else => fail Mistake.bad_correct
  }

  :correct(Correction { listener, version, messenger })
}

fn parse_resident(word: Str) -> Resident {
  Resident.all.first_where(who => who.name.starts_with(word)) else fail Mistake.unknown_resident
}

fn parse_version(word: Str) -> Version {
  Version.all.first_where(version => word.to_int() == version.geese)
    else fail Mistake.unknown_version
}

// What to type to make this visit.
pub fn spell(visit: Visit) -> Text {
  match visit {
    :tell(listener, version) => "tell {listener.name} {version.geese}"
    :embellish(believer) => "embellish {believer.name}"
    :correct(sent) => {
      via: Text = if sent.messenger is :friend(who) { " via {who.name}" } else { "" }
      "correct {sent.listener.name} {sent.version.geese}{via}"
    }
  }
}
