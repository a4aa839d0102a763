import ./fixtures { correction, lane, random_campaign }

test "the map shows each kind of line and belief" {
  town = lane([:felix, :agnes, :greta, :clara, :basil], 3, clerk_trusters: [:basil])
  var game = Game.new(town).at_next_noon()
  game.visit(:correct(correction(:basil)))
  expect draw(game.at_next_noon()).lines()[..4] == [
    "  Agnes:3         Basil:3* ------ Clara:3         Digby:2         Edith:2",
    "  3 GEESE  `-.    (not 3)     .-'",
    "     |        `-.          .-'",
    "  Felix:3         Greta:3         Henry:2         Irene:2         Jonah:2",
  ]
}

test "every friendship is drawn" (number: Int) {
  game = Game.new(town.Town.numbered(number))
  picture = draw(game)
  lines = picture.lines()
  down = [2, 5, 8, 11].sum(at => lines[at].count("|"))
  drawn = picture.count("------") + (picture.count("`-.") + picture.count(".-'")) / 2 + down
  expect 2 * drawn == Resident.all.sum(who => game.town.character(who).friends.size)
}

test "each house shows its own resident's need, trust and belief" (number: Int) {
  for game in random_campaign(number) {
    lines = (draw(game) + "\n ").lines().map(line => line.pad_end(80))
    for at, who in Resident.all {
      (top, left) = (3 * (at / 5), 2 + 16 * (at % 5))
      character = game.town.character(who)
      star = if character.trusts_clerk { "*" } else { "" }
      expect lines[top][left..left + 8].trim() == "{who.title}:{character.need}{star}"

      shown = lines[top + 1][left..left + 8].trim()
      match game.belief(who) {
        :unconvinced => expect shown == "" or shown == "|"
        :believes(version) => expect shown == "{version.geese} GEESE"
        :denies(version) => expect shown == "(not {version.geese})"
      }
    }
  }
}
