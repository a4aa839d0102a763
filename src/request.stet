// The visits that a command asks for, and how the game fills in what it leaves out.
import ./cascade
import ./game { Game, Refusal, Visit, spent }
import ./post { Correction, Messenger }
import ./story { Version }
import ./town { Resident }

// What a visit is for. A version or a messenger that's none is left to the game.
pub type Errand = tell(version: Version?) | embellish | correct(version: Version, via: Messenger?)

// What one visit command asks for: a visit to each of these residents, in order.
pub data VisitRequest { residents: List<Resident>, errand: Errand }

// A request's first visit that can't be made, who comes before it, and the game as those earlier
// visits would leave it.
pub data Refused { who: Resident, reason: Refusal, earlier: List<Resident>, trial: Game }

// The game once these residents have been visited one to a line, or none if a visit is refused.
spec fn one_to_a_line(game: Game, errand: Errand, residents: [Resident]) -> Game? {
  last = residents.last() else return game
  after_line(try one_to_a_line(game, errand, residents[..residents.size - 1]), errand, last)
}

// The game once this resident has been visited on a line of their own, or none if that's refused.
// Only claims call this. It isn't a spec function because it calls `Game.visit`, which edits the
// game, and the prover won't let a spec function assume that such a call returns.
fn after_line(take game: Game, errand: Errand, who: Resident) -> Game? {
  game.visit(errand.visit_to(who, game)) catch _ { return none }
  game
}

proof fn stays_refused(game: Game, errand: Errand, residents: [Resident], count: Int) {
  require 0 <= count <= residents.size
  require one_to_a_line(game, errand, residents[..count]) is none
  claim one_to_a_line(game, errand, residents) is none

  if count < residents.size {
    stays_refused(game, errand, residents[..residents.size - 1], count)
  }
}

// The visit is to the person named, with any version and messenger that were named.
spec fn is_as_asked(visit: Visit, errand: Errand, who: Resident) -> Bool {
  match errand {
    :tell(version) =>
      visit is :tell(listener, told) and listener == who and (version is none or version == told)
    :embellish => visit == :embellish(who)
    :correct(version, via) => visit is :correct(sent)
      and sent.listener == who
      and sent.version == version
      and (via is none or via == sent.messenger)
  }
}

// Tries the whole request on a copy of the game, so that each visit sees what the earlier ones did,
// and a request that's refused partway costs nothing.
pub fn VisitRequest.plan(self, game: Game) -> List<Visit> {
  claim fails == (one_to_a_line(game, @errand, @residents) is none)
  claim if succeeds { result.size == @residents.size }
  claim if succeeds {
    every at, who in @residents {
      one_to_a_line(game, @errand, @residents[..at]) is some(before)
        and result[at] == @errand.visit_to(who, before)
        and before.refusal(result[at]) is none
    }
  }

  // A refusal's reason is the one that would be given after just the visits that it lists, which
  // are all of those that come before the refused one.
  claim if fails Refused { who, reason, earlier, trial } {
    earlier.size < @residents.size
      and earlier == @residents[..earlier.size]
      and who == @residents[earlier.size]
      and one_to_a_line(game, @errand, earlier) == trial
      and trial.refusal(@errand.visit_to(who, trial)) == reason
  }

  // The player never pays for a visit that they didn't ask for, or borrows one from a later turn.
  claim if succeeds {
    every at, who in @residents { is_as_asked(result[at], @errand, who) }
  }

  claim if succeeds { result.size <= game.visits_left() }

  var trial = copy game, visits = List<Visit>()
  for done, who in @residents {
    invariant one_to_a_line(game, @errand, @residents[..done]) == trial
    invariant visits.size == done and trial.day == game.day and trial.turn == game.turn
    invariant spent(trial.diary, game.day, game.turn)
      == spent(game.diary, game.day, game.turn) + done
    invariant done == 0 or game.day <= 7

    visit = @errand.visit_to(who, trial)
    trial.visit(visit) catch reason {
      proof stays_refused(game, @errand, @residents, done + 1)
      fail Refused { who, reason, earlier: @residents[..done], trial }
    }

    visits.push(visit)
  }

  visits
}

pub fn Errand.visit_to(self, who: Resident, game: Game) -> Visit {
  match self {
    :tell(version) => :tell(who, version else likeliest_version(game, who))
    :embellish => :embellish(who)
    :correct(version, via) => {
      // If nobody can carry it, the game refuses the Clerk and says why.
      messenger: Messenger = via else game.best_messenger(who, version)?.messenger else :clerk
      :correct(Correction { listener: who, version, messenger })
    }
  }
}

// The juiciest version that the listener would take. Failing that, it's one that they've at least
// heard of, so that the refusal makes sense.
fn likeliest_version(game: Game, listener: Resident) -> Version {
  versions = game.versions()
  versions.last_where(version => game.refusal(:tell(listener, version)) is none)
    else versions.last_where(
      version => cascade.voices(game.town, game.record, listener, version).believing > 0
    )
    else game.newest
}
