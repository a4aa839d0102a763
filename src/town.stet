// Who lives in Little Wadding, and whom they trust. None of this changes during a game.
import random { Rng }

// The houses stand in a square, in this order. Each name has its own initial, to save typing.
pub table Resident | title: Str | trade: Str {
  agnes            | "Agnes"    | "baker"
  basil            | "Basil"    | "bell ringer"
  clara            | "Clara"    | "chemist"
  digby            | "Digby"    | "dentist"
  edith            | "Edith"    | "egg inspector"
  felix            | "Felix"    | "ferryman"
  greta            | "Greta"    | "grocer"
  henry            | "Henry"    | "hatter"
  irene            | "Irene"    | "innkeeper"
  jonah            | "Jonah"    | "jam judge"
  kitty            | "Kitty"    | "knife grinder"
  lloyd            | "Lloyd"    | "lock keeper"
  mabel            | "Mabel"    | "midwife"
  nigel            | "Nigel"    | "night watchman"
  olive            | "Olive"    | "organist"
  percy            | "Percy"    | "pond warden"
  quinn            | "Quinn"    | "quilt stuffer"
  rufus            | "Rufus"    | "rat catcher"
  sybil            | "Sybil"    | "schoolteacher"
  tilda            | "Tilda"    | "tailor"
  uriah            | "Uriah"    | "undertaker"
  viola            | "Viola"    | "vet"
  wilma            | "Wilma"    | "window cleaner"
  xenia            | "Xenia"    | "xylophone tuner"
  yusuf            | "Yusuf"    | "yarn merchant"
}

pub const side = 5
pub const population = side * side
pub const majority = population / 2 + 1

// These were tuned by playing the computer against itself, so that either role can win.
const friendship_count = 46
const min_friends_kept = 3
const reader_count = 3
const clerk_truster_count = 10
const credulous_count = 5
const stubborn_count = 6

// How many believing friends it takes to convince someone.
pub type Need = Int where 1 <= it <= 3

pub data Character {
  friends: List<Resident> = [],
  need: Need = 2,
  reads_paper: Bool = false,
  trusts_clerk: Bool = false,
}

pub type Town { characters: List<Character> } where characters.size == population

pub fn Town.of_strangers() -> Town { Town { characters: List.filled(population, Character {}) } }

pub fn Town.character(self, who: Resident) -> edit Character { @characters[Int(who)] }

pub fn Town.are_friends(self, a: Resident, b: Resident) -> Bool { @character(a).friends.has(b) }

pub fn Town.befriend(edit self, a: Resident, b: Resident) {
  @character(a).friends.push_unique(b)
  @character(b).friends.push_unique(a)
}

fn Town.estrange(edit self, a: Resident, b: Resident) {
  @character(a).friends.retain(friend => friend != b)
  @character(b).friends.retain(friend => friend != a)
}

pub fn resident_at(row: Int, column: Int) -> Resident {
  require 0 <= row < side, 0 <= column < side

  Resident.all[row * side + column]
}

// The same number always gives the same town.
pub fn Town.numbered(number: Int) -> Town {
  // The story always has a way to reach enough voters.
  claim result.story_reach() >= 13

  var rng = random.new(number)
  loop {
    town = Town.draw(edit rng)
    if town.story_reach() >= majority { return town }
  }
}

fn Town.draw(edit rng: Rng) -> Town {
  var town = Town.of_strangers()
  town.draw_friendships(edit rng)
  town.draw_needs(edit rng)
  for place, who in rng.sample(Resident.all, reader_count + clerk_truster_count) {
    edit character = town.character(who)
    if place < reader_count { character.reads_paper = true } else { character.trusts_clerk = true }
  }

  town
}

// Starts with all neighbors as friends, and thins that out without cutting anyone off.
fn Town.draw_friendships(edit self, edit rng: Rng) {
  var pairs = neighbors(edit rng)
  for (a, b) in pairs { @befriend(a, b) }

  rng.shuffle(edit pairs)
  @thin_out(pairs)
  for edit character in @characters { character.friends.sort_by(friend => Int(friend)) }
}

// The pairs are all of the town's friendships, in the order to try ending them.
fn Town.thin_out(edit self, pairs: [(Resident, Resident)]) {
  var remaining = pairs.size
  for (a, b) in pairs {
    if remaining <= friendship_count { break }
    if [a, b].any(who => @character(who).friends.size <= min_friends_kept) { continue }
    @estrange(a, b)
    if @is_connected() { remaining -= 1 } else { @befriend(a, b) }
  }
}

// Each block of four houses gets only one diagonal, so that no lines cross on the map.
fn neighbors(edit rng: Rng) -> List<(Resident, Resident)> {
  var pairs = List<(Resident, Resident)>()
  for row in 0..side {
    for column in 0..side {
      here = resident_at(row, column)
      if column + 1 < side { pairs.push((here, resident_at(row, column + 1))) }
      if row + 1 < side { pairs.push((here, resident_at(row + 1, column))) }
      if row + 1 == side or column + 1 == side { continue }
      if rng.below(2) == 0 {
        pairs.push((here, resident_at(row + 1, column + 1)))
      } else {
        pairs.push((resident_at(row, column + 1), resident_at(row + 1, column)))
      }
    }
  }

  pairs
}

fn Town.is_connected(self) -> Bool {
  var reached: List<Resident> = [:agnes], next = 0
  while next < reached.size {
    for friend in @character(reached[next]).friends { reached.push_unique(friend) }
    next += 1
  }

  reached.size == population
}

// Nobody needs more friends than they have.
fn Town.draw_needs(edit self, edit rng: Rng) {
  popular = Resident.all.filter(who => @character(who).friends.size >= 3)
  stubborn = rng.sample(popular, stubborn_count)
  for who in stubborn { @character(who).need = 3 }

  others = Resident.all.filter(who => not stubborn.has(who))
  for who in rng.sample(others, credulous_count) { @character(who).need = 1 }
}

// How many residents the story could win over, given time, every nudge and no corrections.
pub fn Town.story_reach(self) -> Size {
  var believers = Resident.all.filter(who => @character(who).reads_paper), next = 0
  while next < believers.size {
    for who in @character(believers[next]).friends {
      listener = @character(who)
      voices_with_nudge = listener.friends.count(friend => believers.has(friend)) + 1
      if voices_with_nudge >= listener.need { believers.push_unique(who) }
    }

    next += 1
  }

  believers.size
}
