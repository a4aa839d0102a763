import random
import ./fixtures { correction, lane, more_geese, no_geese }
import ./post { Messenger }
import ./town { Need }

// Agnes reads the paper, and everyone in her lane but Clara trusts the Clerk.
fn trusting_lane(need: Need) -> Game {
  residents: List<Resident> = [:agnes, :basil, :clara, :digby, :edith]
  Game.new(lane(residents, need, clerk_trusters: residents.filter(who => who != :clara)))
}

fn Game.skip(edit self, turns: Int) {
  for _ in 0..turns { _ = @end_turn() }
}

test "a nudge is worth one friend" {
  var game = trusting_lane(2)
  expect game.visit(:tell(:clara, :three_geese)) fails :too_few_voices(_, _)
  expect game.visit(:tell(:agnes, :three_geese)) fails :not_open(_)
  expect game.visit(:tell(:basil, :four_geese)) fails :not_invented(_)
  game.visit(:tell(:basil, :three_geese))
  expect game.record.trail(:basil).map(talk => talk.speaker) == [:friend(:agnes, 0), :paper]
  expect trusting_lane(3).refusal(:tell(:basil, :three_geese)) is some(:too_few_voices(_, _))
  expect trusting_lane(1).refusal(:tell(:clara, :three_geese)) is some(:too_few_voices(_, _))
}

test "each role has its own visits, and unused ones aren't saved up" {
  var game = trusting_lane(2)
  game.skip(2)
  expect game.visit(:correct(correction(:agnes))) fails :wrong_role
  for who in [Resident.basil, :clara] { game.visit(:tell(who, :three_geese)) }
  expect game.visit(:tell(:digby, :three_geese)) fails :no_visits_left

  game.skip(1)
  expect game.visit(:embellish(:agnes)) fails :wrong_role
  for who in [Resident.agnes, :basil, :digby] { game.visit(:correct(correction(who))) }
  expect game.visit(:correct(correction(:edith))) fails :no_visits_left
}

test "a correction arrives at noon the next day, and its listener can then carry it on" {
  var game = trusting_lane(2)
  game.skip(1)
  game.visit(:correct(correction(:basil)))
  expect game.visit(:correct(correction(:basil))) fails :already_sent(_)
  expect game.visit(:correct(correction(:clara))) fails :untrusted_messenger(_)
  passed_on = correction(:clara, via: :friend(:basil))
  expect game.visit(:correct(passed_on)) fails :unwilling_messenger(_)

  game.skip(1)
  expect game.belief(:basil) == :unconvinced
  game.skip(1)
  expect game.belief(:basil) == no_geese
  expect game.visit(:correct(correction(:basil))) fails :knows_already(_)
  game.visit(:correct(passed_on))
}

test "two corrections can be on the road to one listener, if they name different versions" {
  var game = trusting_lane(3)
  game.visit(:embellish(:agnes))
  game.skip(1)
  second = correction(:agnes, :four_geese)
  game.visit(:correct(correction(:agnes)))
  game.visit(:correct(second))
  expect game.visit(:correct(second)) fails :already_sent(:agnes)

  game.skip(2)
  expect game.belief(:agnes) == :denies(:four_geese)
}

test "an embellishment dodges a correction that's on the road" {
  var game = trusting_lane(2)
  game.skip(1)
  game.visit(:correct(correction(:agnes)))
  game.skip(1)
  game.visit(:embellish(:agnes))
  expect game.end_turn().deliveries.map(delivery => delivery.outcome) == [:missed(:four_geese)]
  expect game.belief(:agnes) == more_geese
}

test "the story can be embellished three times, and only to a believer" {
  var game = trusting_lane(3)
  expect game.visit(:embellish(:basil)) fails :not_a_believer(_)
  for _ in 0..3 {
    game.visit(:embellish(:agnes))
    game.skip(2)
  }

  expect game.visit(:embellish(:agnes)) fails :no_embellishments_left
}

test "the last corrections arrive before the vote, and the Gossip can't answer them" {
  var game = trusting_lane(2)
  game.skip(13)
  game.visit(:correct(correction(:agnes)))
  game.skip(1)
  expect not game.is_over()
  expect game.visit(:embellish(:agnes)) fails :no_visits_left
  game.skip(1)
  expect game.is_over() and game.belief(:agnes) == no_geese
}

test "it takes thirteen believers to unseat the mayor" {
  (believers, winner) = each((12, Role.clerk), (13, Role.gossip))
  var town = Town.of_strangers()
  for who in Resident.all[..believers] { town.character(who).reads_paper = true }
  expect Game.new(town).leader() == winner
}

fn every_conceivable_visit() -> List<Visit> {
  var visits = List<Visit>()
  messengers = [Messenger.clerk] + Resident.all.map(who => Messenger.friend(who))
  for listener in Resident.all {
    visits.push(:embellish(listener))
    for version in Version.all {
      visits.push(:tell(listener, version))
      for messenger in messengers {
        visits.push(:correct(Correction { listener, version, messenger }))
      }
    }
  }

  visits
}

// Reads the conversations in order, as a suspicious player might.
fn audit(game: Game) {
  var beliefs = Map<Resident, Belief>()
  for talk in game.record.conversations {
    if talk.speaker is :friend(teller, _) { expect game.town.are_friends(talk.listener, teller) }
    if talk.belief is :denies(named) {
      if beliefs.get(talk.listener) is some(:believes(held)) { expect held == named }
      expect game.diary.any(
        entry => entry.day == talk.day - 1
          and entry.visit is :correct(sent)
          and sent.listener == talk.listener
          and sent.version == named
      )
    }

    beliefs[talk.listener] = talk.belief
  }

  for who in Resident.all {
    expect game.belief(who) == (beliefs.get(who) else :unconvinced)
  }
}

test "a campaign of random visits is offered every legal one, and passes an audit" (number: Int) {
  var game = Game.new(Town.numbered(number)), rng = random.new(number)
  conceivable = every_conceivable_visit()
  while not game.is_over() {
    expect game.legal_visits().size == conceivable.count(visit => game.refusal(visit) is none)
    while rng.choice(game.legal_visits()) is some(visit) { game.visit(visit) }
    game.skip(1)
  }

  audit(game)
}

// The Gossip tells anyone who will listen, and the Clerk stays at home.
fn unopposed_winner(town: Town) -> Role {
  var game = Game.new(town)
  while not game.is_over() {
    while game.legal_visits().first_where(visit => visit is :tell(_, _)) is some(visit) {
      game.visit(visit)
    }

    game.skip(1)
  }

  game.leader()
}

test "stubborn neighbors never leave the Gossip with no way to win" {
  expect unopposed_winner(Town.numbered(each(193124, 23189, 114202))) == :gossip
}

test "an unopposed Gossip wins just where the story's reach is thirteen or more" (number: Int) {
  var town = Town.numbered(number), rng = random.new(number)
  expect unopposed_winner(town) == :gossip

  // The town grows more stubborn, until the story is walled in.
  for who in rng.sample(Resident.all, 25) {
    town.character(who).need = 3
    expect (unopposed_winner(town) == :gossip) == (town.story_reach() >= 13)
  }
}
