// The contest: whose turn it is, and what they may do with it. People and the computer both play
// through `Game.visit` and `Game.end_turn`.
import ./cascade
import ./post { Correction, Delivery, Messenger, Outcome }
import ./record { Conversation, Record, continues, is_all_from_trusted }
import ./story { Belief, Version }
import ./town { Resident, Town, majority }

pub const campaign_days = 7

pub table Role | title: Str | visits_per_day: Size {
  gossip       | "Gossip"   | 2
  clerk        | "Clerk"    | 3
}

pub type Visit =
  | tell(listener: Resident, version: Version)
  | embellish(believer: Resident)
  | correct(Correction)

pub data DiaryEntry { day: Int, role: Role, visit: Visit }

pub type Refusal =
  | wrong_role
  | no_visits_left
  | not_invented(Version)
  | not_open(Resident)
  | too_few_voices(Resident, Version)
  | not_a_believer(Resident)
  | no_embellishments_left
  | knows_already(Resident)
  | already_sent(Resident)
  | untrusted_messenger(Correction)
  | unwilling_messenger(Correction)

// What happened between one turn and the next.
pub data News { overnight: List<Conversation> = [], deliveries: List<Delivery> = [] }

pub type Game {
  pub readonly town: Frozen<Town>,
  pub readonly record: Record,
  pub readonly day: Int = 1,
  pub readonly turn: Role = :gossip,
  pub readonly newest: Version = :three_geese,
  pub readonly on_the_road: List<Correction> = [],
  pub readonly diary: List<DiaryEntry> = [],
}
  // Neither side ever exceeds its allowance, whoever is playing it.
  claim every day: Int {
    spent(@diary, day, :gossip) <= 2 and spent(@diary, day, :clerk) <= 3
  }

  // Nobody gets their visits back, by tearing them out of the diary or by returning to a past turn.
  claim every method {
    (old @diary).size <= @diary.size and @diary[..(old @diary).size] == old @diary
  }

  claim every method {
    0 <= turn_number(@day, @turn) - turn_number(old @day, old @turn) <= 1
  }

  // Within a turn, each conversation or correction is paid for by a visit in today's diary.
  claim every method {
    if @day == old @day and @turn == old @turn {
      @record.conversations.size + @on_the_road.size - spent(@diary, @day, @turn)
        == (old @record).conversations.size
          + (old @on_the_road).size
          - spent(old @diary, @day, @turn)
    }
  }

  claim 1 <= @day <= 8
  claim every sent in @on_the_road { post.is_trusted(@town, sent.listener, sent.messenger) }

  // Nobody believes or denies a version that hasn't been invented.
  claim every who: Resident { is_invented(@record.belief(who), @newest) }
  claim every sent in @on_the_road { Int(sent.version) <= Int(@newest) }

  // No belief comes from a stranger, an unread paper, or a Clerk whom the listener doesn't trust.
  claim is_all_from_trusted(@town, @record)
  claim every method { @town == old @town }

  // Nothing is ever struck from the record, and what's added is dated the day that it happens. Only
  // the end of the Clerk's turn brings a night.
  claim every method {
    if old @turn == :clerk {
      continues(old @record, @record, old @day, :night)
    } else {
      continues(old @record, @record, old @day, if @turn == :clerk { :noon } else { :morning })
    }
  }

  // Nobody stops believing in the geese unless they were sent a correction to their own version.
  claim every method {
    every who: Resident {
      if (old self).belief(who) is :believes(version) and @belief(who) is not :believes(_) {
        post.answers(old @on_the_road, who, version)
      }
    }
  }

  // Nobody comes to hold a correction unless it was already on the road to them.
  claim every method {
    every who: Resident {
      if @belief(who) is :denies(version) and (old self).belief(who) != :denies(version) {
        post.answers(old @on_the_road, who, version)
      }
    }
  }

pub spec fn spent(diary: [DiaryEntry], day: Int, role: Role) -> Int {
  diary.count(entry => entry.day == day and entry.role == role)
}

spec fn turn_number(day: Int, turn: Role) -> Int {
  if turn == :gossip { 2 * day - 1 } else { 2 * day }
}

spec fn is_invented(belief: Belief, newest: Version) -> Bool {
  if belief is :believes(version) | :denies(version) { Int(version) <= Int(newest) }
}

spec fn first_belief(town: Town, who: Resident) -> Belief {
  if town.character(who).reads_paper { :believes(:three_geese) } else { :unconvinced }
}

pub fn Game.new(take town: Town) -> Game {
  claim result.town == town and result.day == 1 and result.turn == :gossip
  claim result.newest == :three_geese and result.on_the_road.is_empty() and result.diary.is_empty()
  claim every who: Resident { result.belief(who) == first_belief(town, who) }
  claim every talk in result.record.conversations {
    talk.speaker == :paper and talk.day == 1 and talk.hour == :morning
  }

  var record = Record.new()
  for done, listener in Resident.all {
    invariant every who: Resident {
      record.belief(who) == if Int(who) < done { first_belief(town, who) } else { :unconvinced }
    }

    if not town.character(listener).reads_paper { continue }
    record.add(Conversation {
      day: 1,
      hour: :morning,
      speaker: :paper,
      listener,
      belief: :believes(:three_geese),
    })
  }

  Game { town: Frozen.of(town), record }
}

pub fn Game.belief(self, who: Resident) -> Belief { @record.belief(who) }

pub fn Game.believer_count(self) -> Size { Resident.all.count(who => @belief(who) is :believes(_)) }

pub fn Game.leader(self) -> Role {
  claim (result == :gossip)
    == (Resident.all.count(who => @record.belief(who) is :believes(_)) >= 13)

  if @believer_count() >= majority { :gossip } else { :clerk }
}

pub fn Game.is_election_day(self) -> Bool { @day > campaign_days }

// Election day has a morning with no visits, so that the last corrections arrive before the vote.
pub fn Game.is_over(self) -> Bool {
  claim result == (@day == 8 and @turn == :clerk)

  @is_election_day() and @turn == :clerk
}

pub fn Game.versions(self) -> List<Version> {
  Version.all.filter(version => Int(version) <= Int(@newest))
}

pub fn Game.embellishments_left(self) -> Int { Version.all.size - 1 - Int(@newest) }

pub fn Game.visits_left(self) -> Int {
  if @is_election_day() { return 0 }
  @turn.visits_per_day - @diary.count(entry => entry.day == @day and entry.role == @turn)
}

// The rules for visits, written apart from the code that applies them.
spec fn is_allowed(game: Game, visit: Visit) -> Bool {
  role = if visit is :correct(_) { Role.clerk } else { Role.gossip }
  allowance = if role == :clerk { 3 } else { 2 }
  game.day <= 7
    and game.turn == role
    and spent(game.diary, game.day, role) < allowance
    and match visit {
      :tell(listener, version) =>
        cascade.would_take_nudge(game.town, game.record, listener, version)
      :embellish(who) => game.record.belief(who) is :believes(_) and game.newest != :dozen_geese
      :correct(correction) => Int(correction.version) <= Int(game.newest)
        and game.record.belief(correction.listener) != :denies(correction.version)
        and not post.answers(game.on_the_road, correction.listener, correction.version)
        and post.is_carried(game.town, game.record, correction)
    }
}

pub fn Game.refusal(self, visit: Visit) -> Refusal? {
  claim (result is none) == is_allowed(self, visit)

  if @visits_left() <= 0 { return :no_visits_left }
  match (@turn, visit) {
    (:gossip, :tell(listener, version)) => @refusal_to_tell(listener, version)
    (:gossip, :embellish(believer)) => @refusal_to_embellish(believer)
    (:clerk, :correct(correction)) => @refusal_to_correct(correction)
    else => :wrong_role
  }
}

fn Game.refusal_to_tell(self, listener: Resident, version: Version) -> Refusal? {
  if Int(version) > Int(@newest) { return :not_invented(version) }
  if not cascade.is_open_to(@belief(listener), version) { return :not_open(listener) }
  voices = cascade.voices(@town, @record, listener, version)
  if voices.are_enough(is_nudged: true) { none } else { :too_few_voices(listener, version) }
}

fn Game.refusal_to_embellish(self, believer: Resident) -> Refusal? {
  if @embellishments_left() == 0 { return :no_embellishments_left }
  if @belief(believer) is :believes(_) { none } else { :not_a_believer(believer) }
}

// The listener may believe another version for now, since the Clerk can aim ahead of the story.
fn Game.refusal_to_correct(self, correction: Correction) -> Refusal? {
  Correction { listener, version, messenger } = correction
  if Int(version) > Int(@newest) { return :not_invented(version) }
  if @belief(listener) == :denies(version) { return :knows_already(listener) }
  if @on_the_road.any(sent => sent.listener == listener and sent.version == version) {
    return :already_sent(listener)
  }

  if not post.is_trusted(@town, listener, messenger) { return :untrusted_messenger(correction) }
  if post.willing_speaker(@record, messenger, version) is none {
    return :unwilling_messenger(correction)
  }

  none
}

pub fn Game.legal_visits(self) -> List<Visit> {
  var visits = List<Visit>()
  for listener in Resident.all {
    for version in @versions() {
      visits.push(:tell(listener, version))
      for messenger in post.messengers(@town, @record, listener, version) {
        visits.push(:correct(Correction { listener, version, messenger }))
      }
    }

    visits.push(:embellish(listener))
  }

  visits.filter(visit => @refusal(visit) is none)
}

pub fn Game.visit(edit self, visit: Visit) {
  claim fails == ((old self).refusal(visit) is not none)
  claim if fails { identical(self, old self) }
  claim @day == old @day and @turn == old @turn
  claim if succeeds {
    @diary == old @diary + [DiaryEntry { day: @day, role: @turn, visit }]
  }

  // A visit buys one conversation or one correction, and no more.
  claim if succeeds {
    @record.conversations.size + @on_the_road.size
      == (old @record).conversations.size + (old @on_the_road).size + 1
  }

  // The Gossip changes the mind of the one resident who was visited, and a correction changes none.
  claim if succeeds {
    every who: Resident {
      @belief(who) == match visit {
        :tell(listener, version) if who == listener => Belief.believes(version)
        :embellish(believer) if who == believer => Belief.believes(@newest)
        else => (old self).belief(who)
      }
    }
  }

  claim if succeeds {
    match visit {
      :tell(_, _) => @newest == old @newest
        and @on_the_road == old @on_the_road
        and @record.conversations.last()?.speaker is some(:friend(_, _))
      :embellish(_) => Int(@newest) == Int(old @newest) + 1
        and @on_the_road == old @on_the_road
        and @record.conversations.last()?.speaker is some(:gossip)
      :correct(sent) => @newest == old @newest and @on_the_road == old @on_the_road + [sent]
    }
  }

  // The Gossip never talks anyone out of the geese, or down to fewer of them.
  claim every who: Resident {
    if (old self).belief(who) is :believes(was) {
      @belief(who) is :believes(now) and now.geese >= was.geese
    }
  }

  if @refusal(visit) is some(reason) { fail reason }
  match visit {
    :tell(listener, version) =>
      @record.add(cascade.telling(@town, @record, listener, version, @day, :morning))
    :embellish(listener) => {
      @newest = Version.all[Int(@newest) + 1]
      @record.add(Conversation {
        day: @day,
        hour: :morning,
        speaker: :gossip,
        listener,
        belief: :believes(@newest),
      })
    }
    :correct(correction) => @on_the_road.push(correction)
  }

  @diary.push(DiaryEntry { day: @day, role: @turn, visit })
}

// The Gossip has the morning, and yesterday's corrections arrive at noon. The Clerk has the
// afternoon, and the story spreads at night.
pub fn Game.end_turn(edit self) -> News {
  require not @is_over()
  claim @diary == old @diary and @newest == old @newest
  claim match old @turn {
    :gossip => @turn == :clerk and @day == old @day and @on_the_road.is_empty()
    :clerk => @turn == :gossip and @day == old @day + 1 and @on_the_road == old @on_the_road
  }

  claim if old @turn == :gossip {
    every who: Resident {
      @belief(who) == post.belief_after(old @record, old @on_the_road, who)
    }
  }

  claim if old @turn == :gossip {
    post.are_cured_by_clerk(old @record, @record, old @on_the_road)
  }

  claim if old @turn == :clerk {
    every who: Resident { cascade.wakes_with(@town, old @record, who, @belief(who)) }
  }

  // The record credits those who really did the telling: messengers at noon, and friends at night.
  claim match old @turn {
    :gossip => post.adds_only_corrections(old @record, @record, old @on_the_road)
    :clerk => cascade.adds_only_hearsay(old @record, @record)
  }

  // The news is all that happened, and nothing else.
  claim match old @turn {
    :gossip => result.overnight.is_empty()
      and post.are_true_deliveries(result.deliveries, old @record, old @on_the_road)
    :clerk => result.deliveries.is_empty()
      and @record.conversations == (old @record).conversations + result.overnight
  }

  match @turn {
    :gossip => {
      deliveries = post.deliver_all(@town, edit @record, @on_the_road, @day)
      @on_the_road.clear()
      @turn = :clerk
      News { deliveries }
    }
    :clerk => {
      heard_by_dusk = @record.conversations.size
      cascade.spread_overnight(@town, edit @record, @day)
      @day += 1
      @turn = :gossip
      News { overnight: @record.conversations[heard_by_dusk..] }
    }
  }
}

// Lets time pass with no visits, until the next corrections have arrived.
pub fn Game.at_next_noon(take self) -> Game {
  if @turn == :clerk { _ = @end_turn() }
  _ = @end_turn()
  self
}

// What would become of a correction if it were sent now and nobody paid another visit. It's none if
// the correction can't be sent.
fn Game.prospect(self, sent: Correction) -> Outcome? {
  var trial = copy self
  trial.visit(:correct(sent)) catch _ { return none }

  // Only the Clerk can have sent it, so ending this turn brings the night, and ending the Gossip's
  // brings the noon when it arrives.
  _ = trial.end_turn()
  deliveries = trial.end_turn().deliveries

  // Corrections arrive in the order sent, so it comes just after those already on the road.
  deliveries[@on_the_road.size].outcome
}

// A messenger, and what `Game.prospect` says of the correction if they carry it.
pub data MessengerChoice { messenger: Messenger, prospect: Outcome? }

// The first messenger who would get through, or failing that, the first who would set out.
pub fn Game.best_messenger(self, listener: Resident, version: Version) -> MessengerChoice? {
  willing = post.messengers(@town, @record, listener, version)
  for messenger in willing {
    prospect = @prospect(Correction { listener, version, messenger })
    if prospect != :messenger_turned { return MessengerChoice { messenger, prospect } }
  }

  MessengerChoice { messenger: try willing.first(), prospect: :messenger_turned }
}
