// A model of a whole session, and the tests that compare the program with it. It shares no code
// with the program's loops, so that one slip can't change both.
import random { Rng }
import server/scenarios
import ./advice
import ./commands { Mistake }
import ./election
import ./fixtures { CommandForm, draw_form, visit_for }
import ./game { Game, Visit }
import ./help
import ./narration
import ./opponent { Level }
import ./playing { Opening, not_rehearsing, votes_are_in }
import ./post { Correction }
import ./prose
import ./refusals
import ./rehearsal { Step }
import ./session { Seat }
import ./story { Version }
import ./town { Resident, Town }
import ./town_map

// What to type, and all that the program should then print. It's worked out on a game of its own,
// which only ever hears of the legal visits.
type Script {
  game: Game,
  rng: Rng,
  may_rehearse: Bool,
  set_aside: Game? = none,  // This is the real game, while `game` is a rehearsal's.
  lines: List<Text> = [],
  output: Text = "",
}

fn Script.print(edit self, text: Str) { @output.add("{text}\n") }

fn Script.answer(edit self, line: Str) {
  visits = if @game.visits_left() == 1 { "visit" } else { "visits" }
  mark = if @set_aside is none { "" } else { "Rehearsal. " }
  if @game.is_over() {
    @print("\n{mark}The votes are in. What now?")
  } else {
    left = "{@game.visits_left()} {visits} left"
    @print("\n{mark}Day {@game.day}, {left}. What now, {@game.turn.title}?")
  }

  @lines.push(line)
}

fn Script.pay(edit self, visit: Visit) {
  @game.visit(visit)
  @print(narration.visit(@game, visit))
}

// A command with one name or more, and what its visits would do if they were typed one to a line.
data DrawnCommand {
  form: CommandForm,
  names: List<Text> = [],
  residents: List<Resident> = [],
  visits: List<Visit> = [],
  after: Game,
}

fn DrawnCommand.line(self) -> Text { @form.line(@names.join(" ")) }

fn DrawnCommand.next_visit(self, who: Resident) -> Visit { visit_for(@form.line(who.name), @after) }

// Draws a command whose visits are all legal, or returns none if nobody can be visited.
fn Script.draw_command(edit self) -> DrawnCommand? {
  var command = DrawnCommand { form: try draw_form(@game, edit @rng), after: @game }
  for _ in 0..2 + @rng.below(2) {
    open = Resident.all.filter(who => command.after.refusal(command.next_visit(who)) is none)
    who = @rng.choice(open) else break
    visit = command.next_visit(who)
    command.after.visit(visit)
    command.residents.push(who)
    command.visits.push(visit)
    command.names.push(who.name.first_bytes(1 + @rng.below(5)))
  }

  command
}

// Types legal visits and then one that isn't, all in one command.
fn Script.overreach(edit self) {
  var command = @draw_command() else return
  who = Resident.all[@rng.below(25)]
  refusal = command.after.refusal(command.next_visit(who)) else return
  command.names.push(who.name)
  @answer(command.line())
  if command.names.size > @game.visits_left() {
    left = @game.visits_left().with_noun("visit", "visits")
    @print("You have only {left} left today, so none of these was made.")
  } else {
    reason = refusals.explain(command.after, refusal)
    alone = @game.refusal(visit_for(command.form.line(who.name), @game))
    if alone.map(objection => refusals.explain(@game, objection)) != reason {
      @print("Suppose you had just visited {prose.names(command.residents)}.")
    }

    @print(reason)
    @print("That rules out the visit to {who.title}, so none of these was made.")
  }
}

// Types a line that should cost nothing.
fn Script.dawdle(edit self) {
  who = Resident.all[@rng.below(25)]
  version = Version.all[@rng.below(4)]
  visits: List<Visit> = [
    :tell(who, version),
    :embellish(who),
    :correct(Correction {
      listener: who,
      version,
      messenger: :friend(Resident.all[@rng.below(25)]),
    }),
  ]

  is_over = @game.is_over()
  role = if is_over and @set_aside is some(real) { real.turn } else { @game.turn }
  var lines: List<(Text, Text)> = [
    ("honk", Mistake.unknown_command.message),
    ("end now", Mistake.unknown_command.message),
    ("who", Mistake.bad_who.message),
    ("tell zelda", Mistake.unknown_resident.message),
    ("correct {who.name} 7", Mistake.unknown_version.message),
    ("map", advice.situation(@game)),
    ("moves", if is_over { votes_are_in } else { advice.moves(@game) }),
    ("forecast", advice.forecast(@game)),
    ("who {who.name}", advice.profile(@game, who)),
    ("help", help.for_role(role)),
  ]

  for visit in visits {
    if @game.refusal(visit) is some(refusal) {
      reason: Text = if is_over { votes_are_in } else { refusals.explain(@game, refusal) }
      lines.push((commands.spell(visit), reason))
    }
  }

  if @may_rehearse { lines += @false_starts(visits) }
  (line, reply) = lines[@rng.below(lines.size)]
  @answer(line)
  @print(reply)
}

// Lines that should neither start nor end a rehearsal, each with its reply.
fn Script.false_starts(self, visits: [Visit]) -> List<(Text, Text)> {
  var lines: List<(Text, Text)> = [
    ("try honk", Mistake.unknown_command.message),
    ("try keep", Mistake.not_a_step.message),
  ]

  real = @set_aside else @game
  for visit in visits {
    if real.refusal(visit) is some(refusal) {
      lines.push(("try {commands.spell(visit)}", refusals.explain(real, refusal)))
    }
  }

  if @set_aside is none {
    for line in ["back", "keep", "drop"] { lines.push((line, not_rehearsing)) }
  }

  lines
}

// Types a random step after the prefix, leaving out a version or a messenger that's the default.
fn Script.rehearse_step(edit self, prefix: Str) -> Step {
  choice = if @rng.below(3) == 0 { none } else { @rng.choice(@game.legal_visits()) }
  if choice is some(visit) {
    short: Text = match visit {
      :tell(listener, _) => "t {listener.name}"
      :embellish(believer) => "em {believer.name}"
      :correct(sent) => "c {sent.listener.name} {sent.version.geese}"
    }

    is_default = visit_for(short, @game) == visit
    @answer(prefix + if is_default { short } else { commands.spell(visit) })
    @pay(visit)
  } else {
    @answer("{prefix}end")
  }

  step: Step = if choice is some(visit) { :visit(visit) } else { :end }
  @finish_step(step)
  step
}

fn Script.rehearse_command(edit self, prefix: Str) -> List<Step> {
  command = @draw_command() else return [@rehearse_step(prefix)]
  @answer(prefix + command.line())
  for visit in command.visits {
    @pay(visit)
    @finish_step(:visit(visit))
  }

  command.visits.map(visit => Step.visit(visit))
}

fn Script.finish_step(edit self, step: Step) {
  if step == :end or @game.visits_left() == 0 { @end_turn() }
  if @game.day == 8 { @end_turn() }
  @print_forecast_ending()
}

fn Script.print_forecast_ending(edit self) {
  forecast = advice.forecast(@game)
  @print(forecast.lines().last() else panic("a forecast is never empty"))
}

// Goes back by playing the steps again, where the program keeps a copy of each game.
fn replayed(take game: Game, steps: [Step]) -> Game {
  for step in steps {
    if step is :visit(visit) { game.visit(visit) }
    if step == :end or game.visits_left() == 0 { _ = game.end_turn() }
  }

  game
}

// Rehearses at random, and returns the steps that are there when it types keep.
fn Script.rehearse(edit self) -> List<Step> {
  real = copy @game
  var steps = List<Step>()
  match @rng.below(3) {
    0 => @answer("try")
    1 => steps.push(@rehearse_step("try "))
    else => steps += @rehearse_command("try ")
  }

  @set_aside = real
  for _ in 0..@rng.below(12) {
    match @rng.below(12) {
      0 => {
        @answer("try")
        steps.clear()
        @game = real
      }
      1 | 2 => {
        @answer("back")
        undone = steps.pop()
        @game = replayed(real, steps)
        if undone is none { @print("Nothing to take back.") } else { @print_forecast_ending() }
      }
      3..=7 if not @game.is_over() => steps.push(@rehearse_step(""))
      8 if not @game.is_over() => steps += @rehearse_command("")
      9 => @overreach()
      else => @dawdle()
    }
  }

  is_kept = @rng.below(2) == 0
  @answer(if is_kept { "keep" } else { "drop" })
  if not is_kept { steps.clear() }
  if steps.is_empty() { @print(advice.situation(real)) }
  @set_aside = none
  @game = real
  steps
}

// Takes the steps for real until the turn is over, and returns whether it is.
fn Script.keep(edit self, steps: [Step]) -> Bool {
  up_to_end = if steps.find(:end) is some(at) { at + 1 } else { steps.size }
  kept = steps[..min(up_to_end, @game.visits_left())]
  if kept.size < steps.size { @print("Only this turn's steps are kept.") }
  for step in kept {
    if step is :visit(visit) { @pay(visit) }
  }

  kept.has(:end) or @game.visits_left() == 0
}

fn Script.player_turn(edit self) {
  @print(advice.situation(@game))

  // Hints are slow, so there's just one.
  if @game.day == 6 {
    @answer("hint")
    @print(advice.hint(@game))
  }

  while @game.visits_left() > 0 {
    while @rng.below(3) > 0 { @dawdle() }
    if @may_rehearse and @rng.below(2) == 0 {
      steps = @rehearse()
      if @keep(steps) { return }
      continue
    }

    if @rng.below(3) == 0 { @overreach() }
    if @rng.below(3) == 0 and @draw_command() is some(command) {
      @answer(command.line())
      for visit in command.visits { @pay(visit) }
      continue
    }

    choice = if @rng.below(6) == 0 { none } else { @rng.choice(@game.legal_visits()) }
    visit = choice else return @answer("end")
    @answer(commands.spell(visit))
    @pay(visit)
  }
}

fn Script.computer_turn(edit self, level: Level) {
  visits = opponent.plan(@game, level)
  @print(
    "\nThe {@game.turn.title} {if visits.is_empty() { "stays at home" } else { "goes visiting" }}."
  )
  for visit in visits { @pay(visit) }
}

fn Script.end_turn(edit self) {
  news = @game.end_turn()
  for line in narration.bulletin(@game, news) { @print(line) }
}

fn script_for(seat: Seat, number: Int, level: Level, may_rehearse: Bool = false) -> Script {
  var script = Script {
    game: Game.new(Town.numbered(number)),
    rng: random.new(number),
    may_rehearse,
  }

  script.print(narration.opening(number))
  script.print("")
  script.print(if seat.role is some(role) { help.for_role(role) } else { town_map.legend })
  for day in 1..=7 {
    script.print(prose.heading("DAY {day} OF 7"))
    if seat == :watch { script.print(advice.situation(script.game)) }
    for side in [Seat.gossip, :clerk] {
      if seat == side { script.player_turn() } else { script.computer_turn(level) }
      script.end_turn()
    }
  }

  script.print(prose.heading("ELECTION DAY"))
  script.end_turn()
  script.print("\n{town_map.draw(script.game)}\n{election.report(script.game)}")
  script.print("\nFor a rematch in this town, pass --town {number}.")
  script
}

fn check_script(arguments: Str, script: Script) {
  expect Opening { arguments, lines: script.lines }.transcript([]) == script.output
}

test "mistyped, refused and free commands leave the rest of the game as it was" (
  number: Int,
  seat: Seat,
) with scenarios {
  script = script_for(seat, number, :easy)
  check_script("{seat.name} --town {number} --level easy", script)
}

test "rehearsals show what would happen, and only kept steps reach the real game" (
  number: Int,
  is_clerk: Bool,
) with scenarios {
  seat: Seat = if is_clerk { :clerk } else { :gossip }
  script = script_for(seat, number, :easy, may_rehearse: true)
  check_script("{seat.name} --town {number} --level easy", script)
}

test "the computer plays at the level asked for, or else at normal" with scenarios {
  set_time_limit(120s)
  seat = each(Seat.all)
  scripts = Level.all.map(level => script_for(seat, 1, level))
  expect Set.of(scripts.map(script => script.output)).size == 3

  for level in Level.all {
    check_script("{seat.name} --town 1 --level {level.name}", scripts[Int(level)])
  }

  check_script("{seat.name} --town 1", scripts[Int(Level.normal)])
}
