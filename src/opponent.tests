import ./fixtures { forked_town, lane }
import ./town { Town }

// A side with no level stays at home.
fn campaign(number: Int, gossip: Level?, clerk: Level?) -> Game {
  var game = Game.new(Town.numbered(number))
  while not game.is_over() {
    if (if game.turn == :gossip { gossip } else { clerk }) is some(level) {
      for visit in plan(game, level) { game.visit(visit) }
    }

    _ = game.end_turn()
  }

  game
}

fn gossip_wins(town_count: Int, gossip: Level?, clerk: Level?) -> Int {
  List
    .filled_by(town_count, number => campaign(number, gossip, clerk).leader())
    .count(winner => winner == :gossip)
}

fn believers_in_all(gossip: Level, clerk: Level) -> Int {
  List.filled_by(5, number => campaign(number, gossip, clerk).believer_count()).sum()
}

test "the computer stays within each day's visits" {
  level = each(Level.all)
  diary = campaign(1, level, level).diary
  for day in 1..=7 {
    expect diary.count(entry => entry.day == day and entry.visit is not :correct(_)) <= 2
    expect diary.count(entry => entry.day == day and entry.visit is :correct(_)) <= 3
  }

  expect diary.all(entry => entry.day <= 7)
}

test "the computer beats a side that stays at home" {
  expect gossip_wins(10, :normal, none) == 10
  expect gossip_wins(10, none, :normal) == 0
}

test "looking further ahead wins more towns" {
  even = gossip_wins(20, :normal, :normal)
  expect gossip_wins(20, :easy, :normal) < even < gossip_wins(20, :normal, :easy)
}

test "the Gossip picks the listener who sets off a cascade" {
  var town = lane([:basil, :agnes, :clara, :digby, :edith, :felix], 1)
  for who in [Resident.basil, :clara] { town.character(who).need = 2 }
  expect plan(Game.new(town), :normal)[0] == :tell(:clara, :three_geese)
}

test "only the hard level foresees that the Clerk will block the longer cascade" {
  game = Game.new(forked_town())
  expect plan(game, :normal)[0] == :tell(:basil, :three_geese)
  expect plan(game, :hard)[0] == :tell(:irene, :three_geese)
}

test "in either role, hard does better than normal against a normal opponent" {
  set_time_limit(120s)
  even = believers_in_all(:normal, :normal)
  expect believers_in_all(:normal, :hard) < even < believers_in_all(:hard, :normal)
}

test "the Clerk gets ahead of a cascade before chasing it" {
  town = lane([:agnes, :basil, :clara, :digby, :edith, :felix], 1, clerk_trusters: [:agnes, :digby])
  expect plan(Game.new(town).at_next_noon(), :normal)[0] is :correct(sent)
    and sent.listener == :digby
}

test "between equal players, each role wins at least a third of the towns" {
  expect 14 <= gossip_wins(42, :normal, :normal) <= 28
}
