import server/scenarios
import ./playing { easy_town_1 }

test "the game asks for a role until it gets one" with scenarios {
  output = easy_town_1("").transcript(["goose", "", " Clerk\r"])
  expect output.count("Who are you?") == 3 and output.contains("What now, Clerk?")
  expect easy_town_1("").transcript(["sip", "g"]).count("Who are you?") == 2
  expect easy_town_1("").transcript(["w"]).contains("WHO BELIEVES WHAT")
}

test "the turn ends when the visits are spent" with scenarios {
  output = easy_town_1("gossip").transcript(["tell basil", "embellish basil"])
  expect output.contains("Day 1, 1 visit left") and output.contains("Day 2, 2 visits left")
}

test "a player who stays at home loses, in either role" with scenarios {
  expect easy_town_1("gossip").transcript(List.filled(7, "end")).contains("THE CLERK WINS")
  expect easy_town_1("clerk").transcript(List.filled(7, "end")).contains("THE GOSSIP WINS")
}

test "quit or the end of input leaves with no election" with scenarios {
  opening = easy_town_1(each("", "clerk"))
  expect opening.transcript([]).ends_with("Something honks.\n")
  expect opening.transcript(["quit"]).ends_with("Something honks.\n")
}
