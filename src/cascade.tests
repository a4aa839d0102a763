import ./fixtures { geese, lane, more_geese, no_geese, record_of }
import ./town { Need }

// What Agnes believes after a night among these friends.
fn after_night(need: Need, own: Belief, friends: [Belief]) -> Belief {
  var town = lane([:agnes], need), record = record_of([own] + friends)
  for at in 0..friends.size { town.befriend(:agnes, Resident.all[at + 1]) }
  spread_overnight(town, edit record, 1)
  record.belief(:agnes)
}

test "it takes enough friends who believe the same version" {
  expect after_night(1, :unconvinced, []) == :unconvinced
  expect after_night(2, :unconvinced, [geese]) == :unconvinced
  expect after_night(2, :unconvinced, [geese, more_geese]) == :unconvinced
  expect after_night(2, :unconvinced, [geese, geese]) == geese
}

test "a corrected friend cancels out a believer, but only in that version" {
  expect after_night(1, :unconvinced, [geese, no_geese]) == :unconvinced
  expect after_night(1, :unconvinced, [geese, geese, no_geese]) == geese
  expect after_night(1, :unconvinced, [more_geese, no_geese]) == more_geese
}

test "a correction protects only from the version that it names" {
  expect after_night(1, no_geese, [geese, geese, geese]) == no_geese
  expect after_night(1, no_geese, [more_geese]) == more_geese
}

test "the juicier version wins, and one friend can sell it to a believer" {
  expect after_night(1, :unconvinced, [geese, geese, more_geese]) == more_geese
  expect after_night(3, geese, [more_geese]) == more_geese
  expect after_night(1, more_geese, [geese, geese]) == more_geese
}

test "a correction doesn't spread by itself" {
  own: Belief = each(:unconvinced, geese)
  expect after_night(1, own, [no_geese, no_geese, no_geese]) == own
}

test "the story moves one step a night" {
  town = lane([:agnes, :basil, :clara], 1)
  var record = record_of([geese])
  spread_overnight(town, edit record, 1)
  expect record.belief(:basil) == geese and record.belief(:clara) == :unconvinced

  spread_overnight(town, edit record, 2)
  expect record.trail(:clara).map(talk => talk.listener) == [:clara, :basil, :agnes]
}

test "someone who changes their mind in the night still passes on what they believed at dusk" {
  town = lane([:basil, :agnes, :clara], 1)
  var record = record_of([geese, more_geese])
  spread_overnight(town, edit record, 1)
  expect record.belief(:agnes) == more_geese and record.belief(:clara) == geese
  expect record.trail(:clara).map(talk => talk.speaker) == [:friend(:agnes, 0), :gossip]
}

test "the teller is the first friend who believes that version" {
  var town = lane([:agnes], 1), record = record_of([:unconvinced, geese, more_geese, more_geese])
  for friend in [Resident.basil, :clara, :digby] { town.befriend(:agnes, friend) }
  spread_overnight(town, edit record, 1)
  expect record.trail(:agnes).map(talk => talk.listener) == [:agnes, :clara]
}
