// Reads what the player types. Whether a visit is allowed is for the game to say.
import ./game { Visit }
import ./post { Messenger }
import ./request { VisitRequest }
import ./story { Version }
import ./town { Resident }

pub type Query = map | moves | forecast | who(Resident) | hint | help

// A command that moves the game on, and so can be rehearsed.
pub type Action = visits(VisitRequest) | end

pub type Command = act(Action) | query(Query) | rehearse(first: Action?) | back | keep | drop | quit

const list_advice = """
  Not all of those words are names. A first letter will do for a name.
  Put only spaces between names, and give a version as a number, such as 3.
  """

pub table Mistake  | message: Str {
  unknown_command  | "That isn't a command. Type help to see them."
  unknown_resident | "Nobody of that name lives here. A first letter will do."
  not_all_names    | list_advice
  unknown_version  | "Name a version by its number of geese, such as 3."
  bad_tell         | "Type: tell NAME... [GEESE], as in: tell agnes"
  bad_embellish    | "Type: embellish NAME..., as in: embellish agnes"
  bad_correct      | "Type: correct NAME... GEESE [via NAME], as in: correct agnes 3"
  bad_who          | "Type: who NAME, as in: who agnes"
  not_a_step       | "Only a visit or end can follow try."
}

pub fn parse(line: Str) -> Command {
  lowered = line.lower_ascii()
  parse_words(lowered.words().list())
}

fn parse_words(words: [Str]) -> Command {
  match words {
    ["tell" | "t", ..] => :act(:visits(parse_tell(VisitWords(words[1..]))))
    ["embellish" | "em", ..] => :act(:visits(parse_embellish(VisitWords(words[1..]))))
    ["correct" | "c", ..] => :act(:visits(parse_correct(VisitWords(words[1..]))))
    ["end"] => :act(:end)
    ["map"] => :query(:map)
    ["moves"] => :query(:moves)
    ["forecast"] => :query(:forecast)
    ["who", name] => :query(:who(parse_resident(name)))
    ["who", ..] => fail Mistake.bad_who
    ["hint"] => :query(:hint)
    ["help" | "?"] => :query(:help)
    ["try"] => :rehearse(none)
    // This keeps a long line of tries from overflowing the stack.
    ["try", "try", ..] => fail Mistake.not_a_step
    ["try", ..] => {
      :act(action) = parse_words(words[1..]) else fail Mistake.not_a_step
      :rehearse(action)
    }
    ["back"] => :back
    ["keep"] => :keep
    ["drop"] => :drop
    ["quit"] => :quit
    else => fail Mistake.unknown_command
  }
}

// The words after a visit command's verb, cut where its names end.
type VisitWords { names: [Str], ending: [Str] }

// The first word is always taken for a name. The names then end at "via", or at a word that doesn't
// begin with a letter, whether or not it's a number. So "correct olive & jonah 3" has one name, and
// is asked for a number in place of its "&".
fn VisitWords.new(words: [Str]) -> VisitWords {
  for at in 1..words.size {
    if not could_be_name(words[at]) {
      return VisitWords { names: words[..at], ending: words[at..] }
    }
  }

  VisitWords { names: words, ending: [] }
}

fn VisitWords.residents(self) -> List<Resident> { @names.map(name => @resident(name)) }

// In a list, a bad word needn't have been meant as a name at all, as in "olive and jonah".
fn VisitWords.resident(self, name: Str) -> Resident {
  parse_resident(name) catch mistake {
    fail if @looks_like_list() { Mistake.not_all_names } else { mistake }
  }
}

// "olive zed" and "zed & olive" do, but "zed 3" and "3 olive" don't.
fn VisitWords.looks_like_list(self) -> Bool {
  has_more = @names.size > 1 or (@ending.first() is some(word) and is_stray(word))
  has_more and (could_be_name(@names[0]) or is_stray(@names[0]))
}

fn could_be_name(word: Str) -> Bool { word[0].is_letter() and word != "via" }

// It's neither a word nor a number, like a lone "&" or ",". "+3" and "3," count as numbers.
fn is_stray(word: Str) -> Bool {
  not word[0].is_letter() and not word.bytes.any(c => c.is_digit())
}

fn parse_tell(words: VisitWords) -> VisitRequest {
  if words.names.is_empty() or words.ending.size > 1 { fail Mistake.bad_tell }
  residents = words.residents()
  version = words.ending.first().map(geese => parse_version(geese))
  VisitRequest { residents, errand: :tell(version) }
}

fn parse_embellish(words: VisitWords) -> VisitRequest {
  if words.names.is_empty() or not words.ending.is_empty() { fail Mistake.bad_embellish }
  VisitRequest { residents: words.residents(), errand: :embellish }
}

fn parse_correct(words: VisitWords) -> VisitRequest {
  if words.names.size + words.ending.size < 2 { fail Mistake.bad_correct }

  // With no number, any name but the first may have been meant for one, as in "correct agnes
  // three". So only the first is checked.
  if words.ending is [] | ["via", ..] {
    _ = words.resident(words.names[0])
    fail Mistake.unknown_version
  }

  residents = words.residents()
  version = parse_version(words.ending[0])
  messenger: Messenger? = match words.ending[1..] {
    [] => none
    ["via", "clerk"] | ["via", "the", "clerk"] => :clerk
    ["via", friend] => :friend(parse_resident(friend))
    else => fail Mistake.bad_correct
  }

  VisitRequest { residents, errand: :correct(version, messenger) }
}

fn parse_resident(word: Str) -> Resident {
  Resident.all.first_where(who => who.name.starts_with(word)) else fail Mistake.unknown_resident
}

fn parse_version(word: Str) -> Version {
  Version.all.first_where(version => word.to_int() == version.geese)
    else fail Mistake.unknown_version
}

// What to type to make this visit.
pub fn spell(visit: Visit) -> Text {
  match visit {
    :tell(listener, version) => "tell {listener.name} {version.geese}"
    :embellish(believer) => "embellish {believer.name}"
    :correct(sent) => {
      via: Text = if sent.messenger is :friend(who) { " via {who.name}" } else { "" }
      "correct {sent.listener.name} {sent.version.geese}{via}"
    }
  }
}
