// Reads what the player types. Whether a visit is allowed is for the game to say.
import ./game { Visit }
import ./post { Messenger }
import ./round { Errand }
import ./story { Version }
import ./town { Resident }

pub type Query = map | moves | forecast | who(Resident) | hint | help

// A command that moves the game on, and so can be rehearsed.
pub type Action = visit(Resident, Errand) | end

pub type Command = act(Action) | query(Query) | rehearse(first: Action?) | back | keep | drop | quit

pub table Mistake  | message: Str {
  unknown_command  | "That isn't a command. Type help to see them."
  unknown_resident | "Nobody of that name lives here. A first letter will do."
  unknown_version  | "Name a version by its number of geese, such as 3."
  bad_tell         | "Type: tell NAME [GEESE], as in: tell agnes"
  bad_embellish    | "Type: embellish NAME, as in: embellish agnes"
  bad_correct      | "Type: correct NAME GEESE [via NAME], as in: correct agnes 3"
  bad_who          | "Type: who NAME, as in: who agnes"
  not_a_step       | "Only a visit or end can follow try."
}

pub fn parse(line: Str) -> Command {
  lowered = line.lower_ascii()
  parse_words(lowered.words().list())
}

fn parse_words(words: [Str]) -> Command {
  match words {
    ["tell" | "t", ..] => :act(parse_tell(words[1..]))
    ["embellish" | "em", name] => :act(:visit(parse_resident(name), :embellish))
    ["embellish" | "em", ..] => fail Mistake.bad_embellish
    ["correct" | "c", ..] => :act(parse_correct(words[1..]))
    ["end"] => :act(:end)
    ["map"] => :query(:map)
    ["moves"] => :query(:moves)
    ["forecast"] => :query(:forecast)
    ["who", name] => :query(:who(parse_resident(name)))
    ["who", ..] => fail Mistake.bad_who
    ["hint"] => :query(:hint)
    ["help" | "?"] => :query(:help)
    ["try"] => :rehearse(none)
    // This keeps a long line of tries from overflowing the stack.
    ["try", "try", ..] => fail Mistake.not_a_step
    ["try", ..] => {
      :act(action) = parse_words(words[1..]) else fail Mistake.not_a_step
      :rehearse(action)
    }
    ["back"] => :back
    ["keep"] => :keep
    ["drop"] => :drop
    ["quit"] => :quit
    else => fail Mistake.unknown_command
  }
}

fn parse_tell(words: [Str]) -> Action {
  match words {
    [name] => :visit(parse_resident(name), :tell(none))
    [name, geese] => :visit(parse_resident(name), :tell(parse_version(geese)))
    else => fail Mistake.bad_tell
  }
}

fn parse_correct(words: [Str]) -> Action {
  [name, geese, ..] = words else fail Mistake.bad_correct
  listener = parse_resident(name)
  version = parse_version(geese)
  messenger: Messenger? = match words[2..] {
    [] => none
    ["via", "clerk"] | ["via", "the", "clerk"] => :clerk
    ["via", friend] => :friend(parse_resident(friend))
    else => fail Mistake.bad_correct
  }

  :visit(listener, :correct(version, messenger))
}

fn parse_resident(word: Str) -> Resident {
  Resident.all.first_where(who => who.name.starts_with(word)) else fail Mistake.unknown_resident
}

fn parse_version(word: Str) -> Version {
  Version.all.first_where(version => word.to_int() == version.geese)
    else fail Mistake.unknown_version
}

// What to type to make this visit.
pub fn spell(visit: Visit) -> Text {
  match visit {
    :tell(listener, version) => "tell {listener.name} {version.geese}"
    :embellish(believer) => "embellish {believer.name}"
    :correct(sent) => {
      via: Text = if sent.messenger is :friend(who) { " via {who.name}" } else { "" }
      "correct {sent.listener.name} {sent.version.geese}{via}"
    }
  }
}
