// Reads what the player types. Whether a visit is allowed is for the game to say.
import ./game { Visit }
import ./post { Messenger }
import ./round { Round }
import ./story { Version }
import ./town { Resident }

pub type Query = map | moves | forecast | who(Resident) | hint | help

// A command that moves the game on, and so can be rehearsed.
pub type Action = visits(Round) | end

pub type Command = act(Action) | query(Query) | rehearse(first: Action?) | back | keep | drop | quit

const list_advice = """
  Not all of those words are names. A first letter will do for a name.
  Put only spaces between names, and give a version as a number, such as 3.
  """

pub table Mistake  | message: Str {
  unknown_command  | "That isn't a command. Type help to see them."
  unknown_resident | "Nobody of that name lives here. A first letter will do."
  not_all_names    | list_advice
  unknown_version  | "Name a version by its number of geese, such as 3."
  bad_tell         | "Type: tell NAME... [GEESE], as in: tell agnes"
  bad_embellish    | "Type: embellish NAME..., as in: embellish agnes"
  bad_correct      | "Type: correct NAME... GEESE [via NAME], as in: correct agnes 3"
  bad_who          | "Type: who NAME, as in: who agnes"
  not_a_step       | "Only a visit or end can follow try."
}

pub fn parse(line: Str) -> Command {
  lowered = line.lower_ascii()
  parse_words(lowered.words().list())
}

fn parse_words(words: [Str]) -> Command {
  match words {
    ["tell" | "t", ..] => :act(:visits(parse_tell(words[1..])))
    ["embellish" | "em", ..] => :act(:visits(parse_embellish(words[1..])))
    ["correct" | "c", ..] => :act(:visits(parse_correct(words[1..])))
    ["end"] => :act(:end)
    ["map"] => :query(:map)
    ["moves"] => :query(:moves)
    ["forecast"] => :query(:forecast)
    ["who", name] => :query(:who(parse_resident(name)))
    ["who", ..] => fail Mistake.bad_who
    ["hint"] => :query(:hint)
    ["help" | "?"] => :query(:help)
    ["try"] => :rehearse(none)
    // This keeps a long line of tries from overflowing the stack.
    ["try", "try", ..] => fail Mistake.not_a_step
    ["try", ..] => {
      :act(action) = parse_words(words[1..]) else fail Mistake.not_a_step
      :rehearse(action)
    }
    ["back"] => :back
    ["keep"] => :keep
    ["drop"] => :drop
    ["quit"] => :quit
    else => fail Mistake.unknown_command
  }
}

fn parse_tell(words: [Str]) -> Round {
  count = name_count(words)
  if count == 0 or words.size > count + 1 { fail Mistake.bad_tell }
  residents = parse_residents(words, count)
  version = words.get(count).map(geese => parse_version(geese))
  Round { residents, errand: :tell(version) }
}

fn parse_embellish(words: [Str]) -> Round {
  if words.is_empty() or name_count(words) < words.size { fail Mistake.bad_embellish }
  Round { residents: parse_residents(words, words.size), errand: :embellish }
}

fn parse_correct(words: [Str]) -> Round {
  if words.size < 2 { fail Mistake.bad_correct }
  var count = name_count(words)

  // With no number, the second word is taken for a bad one, as in "correct agnes three".
  if count == words.size or words[count] == "via" { count = 1 }
  residents = parse_residents(words, count)
  version = parse_version(words[count])
  messenger: Messenger? = match words[count + 1..] {
    [] => none
    ["via", "clerk"] | ["via", "the", "clerk"] => :clerk
    ["via", friend] => :friend(parse_resident(friend))
    else => fail Mistake.bad_correct
  }

  Round { residents, errand: :correct(version, messenger) }
}

// The first word is always taken for a name, and so are any others before a number or "via".
fn name_count(words: [Str]) -> Size {
  for at in 1..words.size {
    if not words[at][0].is_letter() or words[at] == "via" { return at }
  }

  words.size
}

// Reads the first `count` words as names. If the player listed several words, a bad one needn't be
// a name at all, as in "olive and jonah".
fn parse_residents(words: [Str], count: Size) -> List<Resident> {
  words[..count].map(name => parse_resident(name)) catch mistake {
    listed = words.find_where(word => is_number(word) or word == "via") else words.size
    fail if listed > 1 { Mistake.not_all_names } else { mistake }
  }
}

// It may be signed or mistyped, like "+3" or "3,".
fn is_number(word: Str) -> Bool {
  not word[0].is_letter() and word.bytes.any(c => c.is_digit())
}

fn parse_resident(word: Str) -> Resident {
  Resident.all.first_where(who => who.name.starts_with(word)) else fail Mistake.unknown_resident
}

fn parse_version(word: Str) -> Version {
  Version.all.first_where(version => word.to_int() == version.geese)
    else fail Mistake.unknown_version
}

// What to type to make this visit.
pub fn spell(visit: Visit) -> Text {
  match visit {
    :tell(listener, version) => "tell {listener.name} {version.geese}"
    :embellish(believer) => "embellish {believer.name}"
    :correct(sent) => {
      via: Text = if sent.messenger is :friend(who) { " via {who.name}" } else { "" }
      "correct {sent.listener.name} {sent.version.geese}{via}"
    }
  }
}
