import ./fixtures { correction, geese, lane, more_geese, no_geese, record_of }

// Basil brings Agnes the correction to the first version.
fn basil_calls(agnes: Belief, basil: Belief) -> (Outcome, Belief) {
  var record = record_of([agnes, basil])
  carried = correction(:agnes, via: :friend(:basil))
  outcome = deliver(lane([:agnes, :basil], 1), edit record, carried, 2)
  (outcome, record.belief(:agnes))
}

expect basil_calls(geese, no_geese) == (:recanted, no_geese)
expect basil_calls(:unconvinced, no_geese) == (:forewarned, no_geese)
expect basil_calls(:denies(:four_geese), no_geese) == (:replaced(:four_geese), no_geese)
expect basil_calls(no_geese, no_geese) == (:knew_already, no_geese)
expect basil_calls(more_geese, no_geese) == (:missed(:four_geese), more_geese)
expect basil_calls(geese, more_geese) == (:messenger_turned, geese)

test "a messenger has to be trusted, and to hold the same correction" {
  town = lane([:agnes, :basil, :clara], 1, clerk_trusters: [:basil])
  record = record_of([no_geese])
  expect messengers(town, record, :basil, :three_geese) == [:clerk, :friend(:agnes)]
  expect messengers(town, record, :basil, :four_geese) == [:clerk]
  expect messengers(town, record, :clara, :three_geese).is_empty()
}

test "corrections arrive in the order that they were sent" {
  town = lane([:agnes], 2, clerk_trusters: [:agnes])
  var record = record_of([geese])
  sent = [correction(:agnes, :four_geese), correction(:agnes, :three_geese)]
  outcomes = deliver_all(town, edit record, sent, 2).map(delivery => delivery.outcome)
  expect outcomes == [:missed(:three_geese), :recanted] and record.belief(:agnes) == no_geese
}

test "a messenger who takes another correction on the way loses the one that they carry" {
  town = lane([:agnes, :basil], 1, clerk_trusters: [:basil])
  var record = record_of([geese, no_geese])
  displacing = correction(:basil, :four_geese)
  carried = correction(:agnes, via: :friend(:basil))
  (corrections, belief) = each(([displacing, carried], geese), ([carried, displacing], no_geese))
  _ = deliver_all(town, edit record, corrections, 2)
  expect record.belief(:agnes) == belief and record.belief(:basil) == :denies(:four_geese)
}
