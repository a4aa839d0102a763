test "friendship is mutual, and only between neighbors" (number: Int) {
  town = Town.numbered(number)
  for who in Resident.all {
    for friend in town.character(who).friends {
      expect friend != who and town.are_friends(friend, who)
      expect (Int(who) / 5 - Int(friend) / 5).abs() <= 1
      expect (Int(who) % 5 - Int(friend) % 5).abs() <= 1
    }
  }
}

test "friends are listed once each, in the alphabet's order" (number: Int) {
  town = Town.numbered(number)
  for who in Resident.all {
    expect town.character(who).friends == Resident.all.filter(other => town.are_friends(who, other))
  }
}

test "nobody is cut off, or needs more friends than they have" (number: Int) {
  town = Town.numbered(number)
  expect town.is_connected()
  expect town.characters.all(character => character.need <= character.friends.size)
}

test "thinning out spares the only friendship between two halves of town" {
  var pairs: List<(Resident, Resident)> = [(:agnes, :yusuf)], town = Town.of_strangers()
  for half in Resident.all.chunks(13) {
    for at, a in half { pairs += half[..at].map(b => (a, b)) }
  }

  for (a, b) in pairs { town.befriend(a, b) }
  town.thin_out(pairs)
  expect town.are_friends(:agnes, :yusuf) and town.is_connected()

  // Any other is only spared because someone is down to three friends.
  for (a, b) in pairs[1..] {
    if town.are_friends(a, b) {
      expect [a, b].any(who => town.character(who).friends.size == 3)
    }
  }
}

test "every town has the same mix of people" (number: Int) {
  characters = Town.numbered(number).characters
  expect characters.count(character => character.reads_paper) == 3
  expect characters.count(character => character.trusts_clerk) == 10
  expect characters.count(character => character.need == 1) == 5
  expect characters.count(character => character.need == 3) == 6
}

expect not Town.of_strangers().is_connected()
expect Town.numbered(1) == Town.numbered(1) and Town.numbered(1) != Town.numbered(2)
expect Set.of(Resident.all.map(who => who.name[0])).size == population
expect Resident.all.all(who => who.title.lower_ascii() == who.name)
