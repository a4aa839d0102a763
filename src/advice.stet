// The answers to `map`, `moves`, `forecast`, `who` and `hint`. None of them changes the game.
import ./cascade
import ./commands { Query }
import ./election
import ./game { Game }
import ./help
import ./narration { messenger_name }
import ./opponent
import ./post { Correction }
import ./prose { names, series, wrap }
import ./story { Version }
import ./town { Resident, majority }
import ./town_map

pub fn answer(game: Game, query: Query) -> Text {
  match query {
    :map => situation(game)
    :moves => moves(game)
    :forecast => forecast(copy game)
    :who(resident) => profile(game, resident)
    :hint => hint(game)
    :help => help.for_role(game.turn)
  }
}

pub fn situation(game: Game) -> Text {
  var lines: List<Text> = [
    "\n{town_map.draw(game)}\n",
    "Believers: {game.believer_count()} ({majority} would unseat the mayor). "
      + "Embellishments left: {game.embellishments_left()}.",
  ]

  travelers = game.on_the_road.map(
    sent => "\"not {sent.version.geese}\" to {sent.listener.title} via {messenger_name(sent.messenger)}"
  )

  if not travelers.is_empty() { lines.push(wrap("{series(travelers)}.", "On the road: ")) }
  lines.join("\n")
}

pub fn moves(game: Game) -> Text {
  var listeners_by_form = Map<Text, List<Resident>>()
  for visit in game.legal_visits() {
    (form, who): (Text, Resident) = match visit {
      :tell(listener, version) => ("tell NAME {version.geese}", listener)
      :embellish(believer) => ("embellish NAME", believer)
      :correct(Correction { listener, version, .. }) =>
        ("correct NAME {version.geese} ({effect(game, listener, version)})", listener)
    }

    listeners_by_form.get_or_insert(form, []).push_unique(who)
  }

  width = listeners_by_form.map((form, _) => form.size).max()
    else return "There's nobody to visit. Type end."
  rows =
    listeners_by_form.map((form, listeners) => wrap(names(listeners), "  {form.pad_end(width)}   "))
  rows.sorted().join("\n")
}

// The list leaves out "via", so this is what the messenger whom the game picks would achieve.
fn effect(game: Game, listener: Resident, version: Version) -> Text {
  best = game.best_messenger(listener, version) else panic("a legal correction has one")
  outcome = best.prospect else panic("any willing messenger can carry a legal correction")
  match outcome {
    :recanted => "cures"
    :forewarned => "forewarns"
    :replaced(forgotten) => "replaces not {forgotten.geese}"
    :knew_already => "is old news"
    :missed(_) => "misses"
    :messenger_turned => "gets lost"
  }
}

pub fn forecast(take game: Game) -> Text {
  var lines: List<Text> = ["If nobody paid another visit:"]
  while not game.is_over() {
    night = game.day
    converts = narration.converts(game.end_turn().overnight)
    if not converts.is_empty() { lines += ["Night {night}"] + converts }
  }

  lines.push(outlook(game))
  lines.join("\n")
}

// The forecast's last line.
pub fn outlook(take game: Game) -> Text {
  while not game.is_over() { _ = game.end_turn() }
  "Believers at the vote: {game.believer_count()}. The {game.leader().title} would win."
}

pub fn profile(game: Game, who: Resident) -> Text {
  character = game.town.character(who)
  also = if character.trusts_clerk { ", and the Clerk too" } else { "" }
  var lines: List<Text> = [
    wrap("{who.title} the {who.trade} trusts {names(character.friends)}{also}."),
    election.statement(game.belief(who)),
    election.provenance(game, who),
  ]

  for version in game.versions() {
    if cascade.is_open_to(game.belief(who), version) { lines.push(tally(game, who, version)) }
  }

  lines.join("\n")
}

pub fn tally(game: Game, who: Resident, version: Version) -> Text {
  voices = cascade.voices(game.town, game.record, who, version)
  "Friends on {version.geese} geese: {voices.believing} for, {voices.denying} against, "
    + "and it takes a lead of {voices.needed}."
}

pub fn hint(game: Game) -> Text {
  if opponent.plan(game, :hard).first() is some(visit) {
    "Try: {commands.spell(visit)}"
  } else {
    "Try: end"
  }
}
