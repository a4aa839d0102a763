// The visits that a command asks for, and how the game fills in what it leaves out.
import ./cascade
import ./game { Game, Refusal, Visit }
import ./post { Correction, Messenger }
import ./story { Version }
import ./town { Resident }

// What a visit is for. A version or a messenger that's none is left to the game.
pub type Errand = tell(version: Version?) | embellish | correct(version: Version, via: Messenger?)

// One visit to each of these residents, in order.
pub data Round { residents: List<Resident>, errand: Errand }

// A round's first visit that can't be made, and the game as the earlier ones would leave it.
pub data Refused { who: Resident, reason: Refusal, trial: Game }

// Tries the whole round on a copy of the game, so that each visit sees what the earlier ones did,
// and a round that's refused partway costs nothing.
pub fn Round.plan(self, game: Game) -> List<Visit> {
  var trial = copy game, visits = List<Visit>()
  for who in @residents {
    visit = @errand.visit_to(who, trial)
    trial.visit(visit) catch reason { fail Refused { who, reason, trial } }
    visits.push(visit)
  }

  visits
}

pub fn Errand.visit_to(self, who: Resident, game: Game) -> Visit {
  match self {
    :tell(version) => :tell(who, version else likeliest_version(game, who))
    :embellish => :embellish(who)
    :correct(version, via) => {
      // If nobody can carry it, the game refuses the Clerk and says why.
      messenger: Messenger = via else game.best_messenger(who, version) else :clerk
      :correct(Correction { listener: who, version, messenger })
    }
  }
}

// The juiciest version that the listener would take. Failing that, it's one that they've at least
// heard of, so that the refusal makes sense.
fn likeliest_version(game: Game, listener: Resident) -> Version {
  versions = game.versions()
  versions.last_where(version => game.refusal(:tell(listener, version)) is none)
    else versions.last_where(
      version => cascade.voices(game.town, game.record, listener, version).believing > 0
    )
    else game.newest
}
