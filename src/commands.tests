import random
import server/scenarios
import ./fixtures { correction, visit_for }
import ./game { Game }
import ./narration
import ./playing { Exchange, clerk_day_1, gossip_day_1, no_such_name, not_all_names }
import ./request { Errand }
import ./town { Town }

fn read(line: Str) -> Visit { visit_for(line, Game.new(Town.of_strangers())) }

expect read("  TELL   Agnes ") == :tell(:agnes, :three_geese)
expect read("t y 12") == :tell(:yusuf, :dozen_geese)
expect read("c a 3 via c") is :correct(sent) and sent.messenger == :friend(:clara)
expect read("c a 3 via clerk") is :correct(sent) and sent.messenger == :clerk
expect read("c a 3 via the Clerk") == read("c a 3 via clerk")
expect read("") fails :unknown_command
expect read("end it all") fails :unknown_command
expect read("tell zelda") fails :unknown_resident
expect read("tell agnes 3 4") fails :bad_tell
expect read("embellish agnes 4") fails :bad_embellish
expect read("correct agnes 3 by basil") fails :bad_correct
expect read("tell") fails :bad_tell
expect read("embellish") fails :bad_embellish
expect read("correct agnes") fails :bad_correct
expect read("correct agnes 3 via") fails :bad_correct
expect read("correct agnes 99999999999999999999") fails :unknown_version
expect parse("try") == :rehearse(none)
expect parse(" TRY  c O 4") == :rehearse(visiting([:olive], :correct(:four_geese, none)))
expect read("drop it") fails :unknown_command

fn visiting(residents: [Resident], errand: Errand) -> Action {
  :visits(VisitRequest { residents, errand })
}

test "a visit command takes several names, in the order typed" {
  expect parse("tell Basil  a") == :act(visiting([:basil, :agnes], :tell(none)))
  expect parse("t t e 12") == :act(visiting([:tilda, :edith], :tell(:dozen_geese)))
  expect parse("embellish agnes basil") == :act(visiting([:agnes, :basil], :embellish))
  expect parse("em b b") == :act(visiting([:basil, :basil], :embellish))
  expect parse("c c vi a 4")
    == :act(visiting([:clara, :viola, :agnes], :correct(:four_geese, none)))
  expect parse("c a v 3 via v")
    == :act(visiting([:agnes, :viola], :correct(:three_geese, :friend(:viola))))
  expect parse("try c a b 3 via the clerk")
    == :rehearse(visiting([:agnes, :basil], :correct(:three_geese, :clerk)))
}

test "a mistake among several words is put down to the right one" {
  (line, mistake) = each(
    ("tell agnes zelda", Mistake.not_all_names),
    ("tell agnes three", Mistake.not_all_names),
    ("tell agnes, basil", Mistake.not_all_names),
    ("tell 3 agnes", Mistake.unknown_resident),
    ("tell agnes basil 7", Mistake.unknown_version),
    ("tell agnes 3 basil", Mistake.bad_tell),
    ("tell agnes via basil", Mistake.bad_tell),
    ("em agnes zelda", Mistake.not_all_names),
    ("em agnes basil 4", Mistake.bad_embellish),
    ("correct agnes zelda 3", Mistake.not_all_names),
    ("correct agnes, basil", Mistake.not_all_names),
    ("correct agnes & basil 3", Mistake.unknown_version),
    ("correct zelda & basil 3", Mistake.not_all_names),
    ("correct zelda via basil", Mistake.unknown_resident),
    ("correct agnes zelda", Mistake.unknown_version),
    ("correct 3 agnes", Mistake.unknown_resident),
    ("correct agnes three", Mistake.unknown_version),
    ("correct agnes basil clara", Mistake.unknown_version),
    ("correct agnes basil via clara", Mistake.unknown_version),
    ("correct agnes 3 basil 4", Mistake.bad_correct),
    ("correct agnes 3 via basil clara", Mistake.bad_correct),
    ("who agnes basil", Mistake.bad_who),
  )

  expect mistake_in(line) == mistake and mistake_in("try {line}") == mistake
}

fn mistake_in(line: Str) -> Mistake? {
  _ = parse(line) catch mistake { return mistake }
  none
}

// What might be typed after a visit command's verb.
table Piece    | typed: Str  | ends_names: Bool {
  name         | "agnes"     | false
  initial      | "b"         | false
  stranger     | "zed"       | false
  conjunction  | "and"       | false
  spelled      | "four"      | false
  comma        | "olive,"    | false
  quoted       | `"olive"`   | false
  ampersand    | "&"         | false
  number       | "3"         | true
  signed       | "+3"        | true
  bad_number   | "7."        | true
  via_friend   | "via basil" | true
  via_stranger | "via zed"   | true
}

test "a bad name gets advice on lists just when it's among several words before a number or via" {
  verb = each("tell", "embellish", "correct", "try correct")
  var drafts: List<List<Piece>> = [[]], misjudged = List<Text>()
  for _ in 0..4 {
    drafts = drafts.flat_map(draft => Piece.all.map(piece => draft + [piece]))
    for pieces in drafts {
      line = "{verb} {pieces.map(piece => piece.typed).join(" ")}"
      answer = mistake_in(line)?.message else continue
      is_list_advice = answer.starts_with("Not all of those words are names.")
      if not is_list_advice and not answer.starts_with("Nobody of that name") { continue }

      leading = pieces[..pieces.find_where(piece => piece.ends_names) else pieces.size]
      is_bad_list = leading.size > 1 and leading.any(piece => piece is not :name | :initial)
      if is_list_advice != is_bad_list { misjudged.push(line) }
    }
  }

  expect misjudged.first_items(3) == []
}

test "a word that isn't a name is explained by where it stands, and costs nothing" with scenarios {
  cases: List<(Str, Str)> = [
    ("tell agnes four", not_all_names),
    ("embellish basil, sybil", not_all_names),
    ("correct olive and jonah 3", not_all_names),
    ("correct olive, jonah 3", not_all_names),
    ("try correct olive zed 3", not_all_names),
    ("tell zed", no_such_name),
    ("who zed", no_such_name),
    ("correct olive jonah 3 via zed", no_such_name),
    ("correct olive jonah three", "Name a version by its number of geese, such as 3."),
  ]

  opening = each(gossip_day_1, clerk_day_1)
  for start in ["map", "try"] {
    seen = opening.play([start] + cases.map(((line, _)) => line))
    for at, (_, reply) in cases {
      expect seen[at + 1].reply == reply and seen[at + 1].prompt == seen[0].prompt
    }
  }
}

test "a lone & or comma between names gets the command's form, and costs nothing" with scenarios {
  (line, form) = each(
    ("tell agnes & basil", "Type: tell NAME... [GEESE], as in: tell agnes"),
    ("tell agnes , felix", "Type: tell NAME... [GEESE], as in: tell agnes"),
    ("embellish basil & sybil", "Type: embellish NAME..., as in: embellish agnes"),
  )

  expect gossip_day_1.play([line])
    == [Exchange { reply: form, prompt: "Day 1, 2 visits left. What now, Gossip?" }]
}

test "a number of geese may have a sign or a leading zero" with scenarios {
  plain = gossip_day_1.play(["tell agnes 3", "tell felix 3"])
  expect gossip_day_1.play(["tell agnes +3", "tell felix 03"]) == plain
  expect plain[1].prompt.starts_with("Day 2,")
}

test "only a visit or end is a step" {
  expect parse("try em a") == :rehearse(visiting([:agnes], :embellish))
  expect parse("try end") == :rehearse(:end)
  for line in ["map", "who agnes", "quit", "try", "try end", "back", "keep", "drop"] {
    expect parse("try {line}") fails :not_a_step
  }
}

test "every legal visit can be typed" (number: Int) {
  var game = Game.new(Town.numbered(number)), rng = random.new(number)
  while not game.is_over() {
    visits = game.legal_visits()
    for visit in visits { expect visit_for(spell(visit), game) == visit }
    if rng.choice(visits) is some(visit) { game.visit(visit) } else { _ = game.end_turn() }
  }
}

test "a messenger can be typed just as the game prints them" {
  messenger = each([Messenger.clerk] + Resident.all.map(who => Messenger.friend(who)))
  expect read("correct agnes 3 via {narration.messenger_name(messenger)}")
    == :correct(correction(:agnes, via: messenger))
}
