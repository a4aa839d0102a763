// How the story travels from friend to friend.
import ./record {
  Conversation, Hour, Record, Speaker, continues, has_grounds, is_all_from_trusted, is_from_trusted,
}
import ./story { Belief, Version }
import ./town { Resident, Town }

// Nobody goes back to a duller version, or falls for the one that they know to be false.
pub fn is_open_to(belief: Belief, version: Version) -> Bool {
  match belief {
    :unconvinced => true
    :believes(current) => Int(version) > Int(current)
    :denies(answered) => version != answered
  }
}

// What a resident hears about one version from the friends they trust.
pub data Voices { believing: Size, denying: Size, needed: Size }

pub fn voices(town: Town, record: Record, who: Resident, version: Version) -> Voices {
  character = town.character(who)
  Voices {
    believing: character.friends.count(friend => record.belief(friend) == :believes(version)),
    denying: character.friends.count(friend => record.belief(friend) == :denies(version)),
    // Someone who already believes in the geese takes one friend's word for a juicier version.
    needed: if record.belief(who) is :believes(_) { 1 } else { character.need },
  }
}

// The Gossip's nudge counts as one more voice, but it takes a friend to do the telling.
pub fn Voices.are_enough(self, is_nudged: Bool) -> Bool {
  nudge = if is_nudged { 1 } else { 0 }
  @believing > 0 and @believing + nudge - @denying >= @needed
}

spec fn friends_who_hold(town: Town, record: Record, who: Resident, belief: Belief) -> Int {
  town.character(who).friends.count(friend => record.belief(friend) == belief)
}

spec fn is_swayed(town: Town, record: Record, who: Resident, version: Version, nudge: Int) -> Bool {
  lead = friends_who_hold(town, record, who, :believes(version))
    - friends_who_hold(town, record, who, :denies(version))
    + nudge

  match record.belief(who) {
    :unconvinced => lead >= town.character(who).need
    :believes(current) => Int(version) > Int(current) and lead >= 1
    :denies(answered) => version != answered and lead >= town.character(who).need
  }
}

spec fn would_catch(town: Town, record: Record, who: Resident, version: Version) -> Bool {
  is_swayed(town, record, who, version, nudge: 0)
}

pub spec fn would_take_nudge(town: Town, record: Record, who: Resident, version: Version) -> Bool {
  friends_who_hold(town, record, who, :believes(version)) > 0
    and is_swayed(town, record, who, version, nudge: 1)
}

// A resident wakes with the juiciest version that they would catch, or else unchanged.
pub spec fn wakes_with(town: Town, dusk: Record, who: Resident, belief: Belief) -> Bool {
  if any version: Version { would_catch(town, dusk, who, version) } {
    belief is :believes(caught) and would_catch(town, dusk, who, caught) and every other: Version {
      if would_catch(town, dusk, who, other) { Int(other) <= Int(caught) }
    }
  } else {
    belief == dusk.belief(who)
  }
}

pub spec fn adds_only_hearsay(dusk: Record, dawn: Record) -> Bool {
  every at in dusk.conversations.size..dawn.conversations.size {
    dawn.conversations[at].speaker is :friend(_, _)
      and dawn.conversations[at].belief is :believes(_)
  }
}

fn catches(town: Town, record: Record, who: Resident, version: Version) -> Bool {
  claim result == would_catch(town, record, who, version)

  is_open_to(record.belief(who), version)
    and voices(town, record, who, version).are_enough(is_nudged: false)
}

// Has one of the listener's friends tell them the version.
pub fn telling(
  town: Town,
  record: Record,
  listener: Resident,
  version: Version,
  day: Int,
  hour: Hour,
) -> Conversation {
  proved require voices(town, record, listener, version).believing > 0
  claim result.listener == listener and result.belief == :believes(version)
  claim result.day == day and result.hour == hour
  claim result.speaker is :friend(teller, _)
    and town.are_friends(listener, teller)
    and record.belief(teller) == result.belief
  claim has_grounds(result, record.conversations, record.conversations.size)

  belief = Belief.believes(version)
  for friend in town.character(listener).friends {
    speaker = record.witness(friend, belief) else continue
    return Conversation { day, hour, speaker, listener, belief }
  }

  panic("the caller has counted a friend who believes it")
}

fn night_talk(town: Town, record: Record, who: Resident, day: Int) -> Conversation? {
  claim wakes_with(town, record, who, result?.belief else record.belief(who))
  claim if result is some(talk) {
    talk.speaker is :friend(_, _) and talk.belief is :believes(_)
  }

  claim if result is some(talk) {
    talk.day == day and talk.hour == :night and is_from_trusted(town, talk)
  }

  claim if result is some(talk) {
    talk.listener == who and has_grounds(talk, record.conversations, record.conversations.size)
  }

  version = try Version.all.last_where(version => catches(town, record, who, version))
  telling(town, record, who, version, day, :night)
}

// Everyone goes by what their friends believed at dusk, so the story moves one step a night.
pub fn spread_overnight(town: Town, edit record: Record, day: Int) {
  claim every who: Resident { wakes_with(town, old record, who, record.belief(who)) }
  claim continues(old record, record, day, :night)
  claim adds_only_hearsay(old record, record)
  claim if is_all_from_trusted(town, old record) { is_all_from_trusted(town, record) }

  // Whatever someone wakes up believing, they or a friend believed at dusk.
  claim every who: Resident {
    record.belief(who) == (old record).belief(who) or any friend in town.character(who).friends {
      (old record).belief(friend) == record.belief(who)
    }
  }

  dusk = copy record
  for done, listener in Resident.all {
    invariant every who: Resident {
      if Int(who) < done {
        wakes_with(town, dusk, who, record.belief(who))
      } else {
        record.belief(who) == dusk.belief(who)
      }
    }

    if night_talk(town, dusk, listener, day) is some(talk) { record.add(talk) }
  }
}
