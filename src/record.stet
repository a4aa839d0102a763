// The conversations that changed someone's mind. Beliefs are stored nowhere else, so nobody can
// come by one without a conversation that explains it.
import ./story { Belief }
import ./town { Resident, Town, population }

pub type Hour = morning | noon | night

// A friend passes on what they heard in an earlier conversation, and `heard_in` is its position.
pub type Speaker = paper | gossip | clerk | friend(who: Resident, heard_in: Size)

pub data Conversation { day: Int, hour: Hour, speaker: Speaker, listener: Resident, belief: Belief }

pub type Record {
  pub readonly conversations: List<Conversation>,
  // For each resident, the position of the last conversation they listened to.
  latest: List<Size?>,
}
  claim @latest.size == population
  claim every who: Resident { is_latest(@conversations, who, @latest[Int(who)]) }
  claim every at, talk in @conversations { has_grounds(talk, @conversations, at) }

spec fn is_latest(talks: [Conversation], who: Resident, position: Size?) -> Bool {
  match position {
    some(at) => at < talks.size
      and talks[at].listener == who
      and every later in at + 1..talks.size { talks[later].listener != who }
    none => every talk in talks { talk.listener != who }
  }
}

// The speaker is where this belief starts.
pub spec fn is_source(talk: Conversation) -> Bool {
  match talk.speaker {
    :paper => talk.belief is :believes(:three_geese)
    :gossip => talk.belief is :believes(_)
    :clerk => talk.belief is :denies(_)
    :friend(_, _) => false
  }
}

// The speaker repeats just what they were told in the earlier conversation.
pub spec fn passes_on(talk: Conversation, earlier: Conversation) -> Bool {
  talk.speaker is :friend(who, _) and who == earlier.listener and talk.belief == earlier.belief
}

// Everyone goes by what their friends believed at dusk, so a night's conversations happen at once,
// whatever order they're recorded in.
spec fn are_simultaneous(a: Conversation, b: Conversation) -> Bool {
  a.hour == :night and b.hour == :night and a.day == b.day
}

// The speaker is a source, or was told the same in one of the first `count` conversations and
// hasn't been talked into anything since.
pub spec fn has_grounds(talk: Conversation, talks: [Conversation], count: Int) -> Bool {
  if talk.speaker is :friend(teller, heard_in) {
    heard_in < count <= talks.size
      and passes_on(talk, talks[heard_in])
      and every later in heard_in + 1..count {
        talks[later].listener != teller or are_simultaneous(talks[later], talk)
      }
  } else {
    is_source(talk)
  }
}

// Anyone will listen to the Gossip, but other speakers have to be trusted.
pub spec fn is_from_trusted(town: Town, talk: Conversation) -> Bool {
  listener = town.character(talk.listener)
  match talk.speaker {
    :paper => listener.reads_paper
    :gossip => true
    :clerk => listener.trusts_clerk
    :friend(teller, _) => listener.friends.has(teller)
  }
}

pub spec fn is_all_from_trusted(town: Town, record: Record) -> Bool {
  every talk in record.conversations { is_from_trusted(town, talk) }
}

// The later record is the earlier one, plus conversations that all took place at this time.
pub spec fn continues(earlier: Record, later: Record, day: Int, hour: Hour) -> Bool {
  count = earlier.conversations.size
  count <= later.conversations.size
    and later.conversations[..count] == earlier.conversations
    and every at in count..later.conversations.size {
      later.conversations[at].day == day and later.conversations[at].hour == hour
    }
}

pub fn Record.new() -> Record {
  claim result.conversations.is_empty()

  Record { conversations: [], latest: List.filled(population, none) }
}

pub fn Record.belief(self, who: Resident) -> Belief {
  // A resident's one belief is the last that they were talked into.
  claim match @conversations.last_where(talk => talk.listener == who) {
    some(talk) => result == talk.belief
    none => result == :unconvinced
  }

  if @latest[Int(who)] is some(at) { @conversations[at].belief } else { :unconvinced }
}

// Returns the resident as a speaker for this belief, if they hold it.
pub fn Record.witness(self, who: Resident, belief: Belief) -> Speaker? {
  at = try @latest[Int(who)]
  if @conversations[at].belief == belief { :friend(who, at) } else { none }
}

pub fn Record.add(edit self, talk: Conversation) {
  proved require has_grounds(talk, @conversations, @conversations.size)
  claim @conversations == old @conversations + [talk]
  claim every who: Resident {
    @belief(who) == if who == talk.listener { talk.belief } else { (old self).belief(who) }
  }

  @latest[Int(talk.listener)] = @conversations.size
  @conversations.push(talk)
}

// Returns the conversations that brought a resident their belief, from theirs back to its source.
pub fn Record.trail(self, who: Resident) -> List<Conversation> {
  claim terminates
  claim match result.first() {
    some(talk) => talk.listener == who and talk.belief == @belief(who)
    none => @belief(who) == :unconvinced
  }

  // It starts with the last that they heard, and each step is the very conversation that the teller
  // was passing on, even if they've heard the same on other occasions.
  claim result.first() == @conversations.last_where(talk => talk.listener == who)
  claim every step in 1..result.size {
    result[step - 1].speaker is :friend(_, heard_in)
      and @conversations.get(heard_in) == result[step]
  }

  claim every talk in result { @conversations.has(talk) }
  claim every step in 1..result.size { passes_on(result[step - 1], result[step]) }
  claim if result.last() is some(talk) { is_source(talk) }

  var at = @latest[Int(who)] else return []
  var trail: List<Conversation> = [@conversations[at]]
  while @conversations[at].speaker is :friend(_, heard_in) {
    invariant at < @conversations.size and trail.last() == @conversations[at]
    decreases at

    at = heard_in
    trail.push(@conversations[at])
  }

  trail
}
