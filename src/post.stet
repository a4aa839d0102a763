// Corrections, and what happens when they finally arrive.
import ./record { Conversation, Record, Speaker, continues, is_all_from_trusted }
import ./story { Belief, Version }
import ./town { Resident, Town }

pub type Messenger = clerk | friend(Resident)
pub data Correction { listener: Resident, version: Version, messenger: Messenger }

pub type Outcome =
  | recanted
  | forewarned
  | knew_already
  | missed(believed: Version)
  | messenger_turned

pub data Delivery { correction: Correction, outcome: Outcome }

pub fn is_trusted(town: Town, listener: Resident, messenger: Messenger) -> Bool {
  match messenger {
    :clerk => town.character(listener).trusts_clerk
    :friend(who) => town.are_friends(listener, who)
  }
}

// A resident will only carry a correction that they hold themselves.
pub fn willing_speaker(record: Record, messenger: Messenger, version: Version) -> Speaker? {
  match messenger {
    :clerk => :clerk
    :friend(who) => record.witness(who, :denies(version))
  }
}

// Lists who could carry a correction to the listener. The Clerk, who can't be turned, comes first.
pub fn messengers(
  town: Town,
  record: Record,
  listener: Resident,
  version: Version,
) -> List<Messenger> {
  var found: List<Messenger> = [:clerk]
  for friend in town.character(listener).friends { found.push(:friend(friend)) }
  found.retain(
    messenger => is_trusted(town, listener, messenger)
      and willing_speaker(record, messenger, version) is not none
  )

  found
}

fn reception(belief: Belief, named: Version) -> Outcome {
  match belief {
    :believes(version) => if version == named { :recanted } else { :missed(version) }
    :denies(version) if version == named => :knew_already
    :denies(_) | :unconvinced => :forewarned
  }
}

pub spec fn is_carried(town: Town, record: Record, correction: Correction) -> Bool {
  character = town.character(correction.listener)
  match correction.messenger {
    :clerk => character.trusts_clerk
    :friend(who) => character.friends.has(who) and record.belief(who) == :denies(correction.version)
  }
}

spec fn should_work(town: Town, record: Record, correction: Correction) -> Bool {
  is_carried(town, record, correction)
    and if record.belief(correction.listener) is :believes(version) {
      version == correction.version
    }
}

// A correction is judged on arrival, since its listener and messenger may have changed their minds.
fn deliver(town: Town, edit record: Record, correction: Correction, day: Int) -> Outcome {
  proved require is_trusted(town, correction.listener, correction.messenger)
  claim continues(old record, record, day, :noon)
  claim if is_all_from_trusted(town, old record) { is_all_from_trusted(town, record) }
  claim every who: Resident {
    if who == correction.listener and should_work(town, old record, correction) {
      record.belief(who) == :denies(correction.version)
    } else {
      record.belief(who) == (old record).belief(who)
    }
  }

  Correction { listener, version, messenger } = correction
  speaker = willing_speaker(record, messenger, version) else return :messenger_turned
  outcome = reception(record.belief(listener), version)
  if outcome is :recanted | :forewarned {
    record.add(Conversation { day, hour: :noon, speaker, listener, belief: :denies(version) })
  }

  outcome
}

pub spec fn answers(corrections: [Correction], who: Resident, version: Version) -> Bool {
  any correction in corrections { correction.listener == who and correction.version == version }
}

pub fn deliver_all(
  town: Town,
  edit record: Record,
  corrections: [Correction],
  day: Int,
) -> List<Delivery> {
  proved require every sent in corrections { is_trusted(town, sent.listener, sent.messenger) }
  claim continues(old record, record, day, :noon)
  claim if is_all_from_trusted(town, old record) { is_all_from_trusted(town, record) }

  // A believer keeps their version unless a correction for them names that very version.
  claim every who: Resident {
    if (old record).belief(who) is :believes(version) and not answers(corrections, who, version) {
      record.belief(who) == :believes(version)
    }
  }

  // Nobody comes to hold a correction that wasn't sent to them.
  claim every who: Resident {
    if record.belief(who) is :denies(version) and not answers(corrections, who, version) {
      (old record).belief(who) == :denies(version)
    }
  }

  var deliveries = List<Delivery>()
  for correction in corrections {
    deliveries.push(Delivery { correction, outcome: deliver(town, edit record, correction, day) })
  }

  deliveries
}
