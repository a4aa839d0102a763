import server/scenarios
import ./fixtures { unwrapped }
import ./playing { clerk_day_1, easy_town_1, gossip_day_1 }

test "both roles are told what pushes a correction out, at the start and by help" with scenarios {
  seat = each("gossip", "clerk")
  output = unwrapped(easy_town_1(seat).transcript(["help"]))
  rule = "People hold one thing at a time, so a new correction or a new version pushes out "
    + "the old correction."
  expect output.count(rule) == 2
  expect output.count(`"not 3" won't cure a believer in 4`) == 2
  expect not output.contains("does nothing")
}

test "the help and the reminders show that a command takes several names" with scenarios {
  (opening, form) = each(
    (gossip_day_1, "tell NAME... [GEESE]"),
    (gossip_day_1, "embellish NAME..."),
    (clerk_day_1, "correct NAME... GEESE [via NAME]"),
  )

  seen = opening.play(["help", form.cut(' ').0])
  expect seen[0].reply.contains("\n  {form}") and seen[1].reply.starts_with("Type: {form}, as in")
}

test "? prints the help" with scenarios {
  seen = gossip_day_1.play(["?", "help"])
  expect seen[0] == seen[1] and seen[0].reply.contains("You are the Gossip")
}

expect for_role(:gossip).contains("You are the Gossip, with 2 visits each morning.")
expect for_role(:clerk).contains("You are the Clerk, with 3 visits each afternoon.")

test "the help explains rehearsals to both roles" {
  command = each("try [STEP]", "back", "keep", "drop")
  expect for_role(each(Role.all)).contains("\n  {command}   ")
}
