// Corrections, and what happens when they finally arrive.
import ./record { Conversation, Record, Speaker, continues, is_all_from_trusted }
import ./story { Belief, Version }
import ./town { Resident, Town }

pub type Messenger = clerk | friend(Resident)
pub data Correction { listener: Resident, version: Version, messenger: Messenger }

pub type Outcome =
  | recanted
  | forewarned
  | replaced(forgotten: Version)
  | knew_already
  | missed(believed: Version)
  | messenger_turned

pub data Delivery { correction: Correction, outcome: Outcome }

pub fn is_trusted(town: Town, listener: Resident, messenger: Messenger) -> Bool {
  match messenger {
    :clerk => town.character(listener).trusts_clerk
    :friend(who) => town.are_friends(listener, who)
  }
}

// A resident will only carry a correction that they hold themselves.
pub fn willing_speaker(record: Record, messenger: Messenger, version: Version) -> Speaker? {
  match messenger {
    :clerk => :clerk
    :friend(who) => record.witness(who, :denies(version))
  }
}

// Lists who could carry a correction to the listener. The Clerk, who can't be turned, comes first.
pub fn messengers(
  town: Town,
  record: Record,
  listener: Resident,
  version: Version,
) -> List<Messenger> {
  var found: List<Messenger> = [:clerk]
  for friend in town.character(listener).friends { found.push(:friend(friend)) }
  found.retain(
    messenger => is_trusted(town, listener, messenger)
      and willing_speaker(record, messenger, version) is not none
  )

  found
}

fn reception(belief: Belief, named: Version) -> Outcome {
  match belief {
    :believes(version) => if version == named { :recanted } else { :missed(version) }
    :denies(version) => if version == named { :knew_already } else { :replaced(version) }
    :unconvinced => :forewarned
  }
}

pub spec fn is_carried(town: Town, record: Record, correction: Correction) -> Bool {
  character = town.character(correction.listener)
  match correction.messenger {
    :clerk => character.trusts_clerk
    :friend(who) => character.friends.has(who) and record.belief(who) == :denies(correction.version)
  }
}

spec fn should_work(town: Town, record: Record, correction: Correction) -> Bool {
  is_carried(town, record, correction)
    and if record.belief(correction.listener) is :believes(version) {
      version == correction.version
    }
}

// What someone believes once these corrections have arrived, one after another.
pub spec fn belief_after(before: Record, corrections: [Correction], who: Resident) -> Belief {
  last = corrections.last() else return before.belief(who)
  earlier = corrections[..corrections.size - 1]
  held = belief_after(before, earlier, who)
  is_heard = last.listener == who
    and if last.messenger is :friend(carrier) {
      belief_after(before, earlier, carrier) == :denies(last.version)
    }

  is_beside_the_point = held is :believes(version) and version != last.version
  if is_heard and not is_beside_the_point { :denies(last.version) } else { held }
}

// `held` is what the listener believed as the correction was due.
spec fn is_true_outcome(outcome: Outcome, named: Version, is_heard: Bool, held: Belief) -> Bool {
  match outcome {
    :recanted => is_heard and held == :believes(named)
    :forewarned => is_heard and held == :unconvinced
    :replaced(forgotten) => is_heard and held == :denies(forgotten) and forgotten != named
    :knew_already => is_heard and held == :denies(named)
    :missed(believed) => is_heard and held == :believes(believed) and believed != named
    :messenger_turned => not is_heard
  }
}

// The delivery says what became of its correction, which was due just after the earlier ones.
spec fn is_true_delivery(delivery: Delivery, before: Record, earlier: [Correction]) -> Bool {
  sent = delivery.correction
  is_heard = if sent.messenger is :friend(carrier) {
    belief_after(before, earlier, carrier) == :denies(sent.version)
  }

  held = belief_after(before, earlier, sent.listener)
  is_true_outcome(delivery.outcome, sent.version, is_heard, held)
}

pub spec fn are_true_deliveries(
  deliveries: [Delivery],
  before: Record,
  corrections: [Correction],
) -> Bool {
  deliveries.size == corrections.size and every at, delivery in deliveries {
    delivery.correction == corrections[at] and is_true_delivery(delivery, before, corrections[..at])
  }
}

// The conversation is this correction, heard from its own messenger.
spec fn conveys(talk: Conversation, sent: Correction) -> Bool {
  talk.listener == sent.listener and talk.belief == :denies(sent.version) and match sent.messenger {
    :clerk => talk.speaker == :clerk
    :friend(carrier) => talk.speaker is :friend(teller, _) and teller == carrier
  }
}

pub spec fn adds_only_corrections(
  before: Record,
  after: Record,
  corrections: [Correction],
) -> Bool {
  every at in before.conversations.size..after.conversations.size {
    any sent in corrections { conveys(after.conversations[at], sent) }
  }
}

// A correction is judged on arrival, since its listener and messenger may have changed their minds.
fn deliver(town: Town, edit record: Record, correction: Correction, day: Int) -> Outcome {
  proved require is_trusted(town, correction.listener, correction.messenger)
  claim continues(old record, record, day, :noon)
  claim if is_all_from_trusted(town, old record) { is_all_from_trusted(town, record) }
  claim every who: Resident {
    if who == correction.listener and should_work(town, old record, correction) {
      record.belief(who) == :denies(correction.version)
    } else {
      record.belief(who) == (old record).belief(who)
    }
  }

  claim is_true_outcome(
    result,
    correction.version,
    is_carried(town, old record, correction),
    (old record).belief(correction.listener),
  )

  // The record names the messenger as the one who told them.
  claim if result is :recanted | :forewarned | :replaced(_) {
    record.conversations.last() is some(talk)
      and conveys(talk, correction)
      and record.conversations == (old record).conversations + [talk]
  } else {
    identical(record, old record)
  }

  Correction { listener, version, messenger } = correction
  speaker = willing_speaker(record, messenger, version) else return :messenger_turned
  outcome = reception(record.belief(listener), version)
  if outcome is :recanted | :forewarned | :replaced(_) {
    record.add(Conversation { day, hour: :noon, speaker, listener, belief: :denies(version) })
  }

  outcome
}

pub spec fn answers(corrections: [Correction], who: Resident, version: Version) -> Bool {
  any correction in corrections { correction.listener == who and correction.version == version }
}

// The Clerk in person always cures a believer in the version named.
pub spec fn are_cured_by_clerk(before: Record, after: Record, corrections: [Correction]) -> Bool {
  every sent in corrections {
    if sent.messenger == :clerk and before.belief(sent.listener) == :believes(sent.version) {
      after.belief(sent.listener) is :denies(_)
    }
  }
}

pub fn deliver_all(
  town: Town,
  edit record: Record,
  corrections: [Correction],
  day: Int,
) -> List<Delivery> {
  proved require every sent in corrections { is_trusted(town, sent.listener, sent.messenger) }
  claim continues(old record, record, day, :noon)
  claim if is_all_from_trusted(town, old record) { is_all_from_trusted(town, record) }

  claim every who: Resident {
    record.belief(who) == belief_after(old record, corrections, who)
  }

  claim are_true_deliveries(result, old record, corrections)
  claim are_cured_by_clerk(old record, record, corrections)
  claim adds_only_corrections(old record, record, corrections)

  // A believer keeps their version unless a correction for them names that very version.
  claim every who: Resident {
    if (old record).belief(who) is :believes(version) and not answers(corrections, who, version) {
      record.belief(who) == :believes(version)
    }
  }

  // Nobody comes to hold a correction that wasn't sent to them.
  claim every who: Resident {
    if record.belief(who) is :denies(version) and not answers(corrections, who, version) {
      (old record).belief(who) == :denies(version)
    }
  }

  var deliveries = List<Delivery>()
  for done, correction in corrections {
    // The beliefs and the news are right for the corrections that have arrived so far.
    invariant every who: Resident {
      record.belief(who) == belief_after(old record, corrections[..done], who)
    }

    invariant are_true_deliveries(deliveries, old record, corrections[..done])
    invariant every who: Resident {
      record.belief(who) == (old record).belief(who) or record.belief(who) is :denies(_)
    }

    deliveries.push(Delivery { correction, outcome: deliver(town, edit record, correction, day) })
  }

  deliveries
}
