// These tests run the real main on a simulated machine.
import server/scenarios { run_command }

fn with_tool(scene: fn()) { scenarios.run(main, autostart: false, scene) }

// Plays in town 1, and returns the output as one line, so that wrapping doesn't matter.
fn played(seat: Str, input: Str) -> Text {
  ran = run_command("{seat} --town 1 --level easy".trim(), input: input)
  expect ran.exit_code == 0 and ran.stderr == ""
  expect ran.stdout.ends_with("\n") and ran.stdout.lines().all(line => line.size < 80)
  ran.stdout.words().list().join(" ")
}

test "a player who stays at home loses, in either role" with scenarios {
  with_tool(() => {
    expect played("gossip", "end\n".repeat(7)).contains("THE CLERK WINS")
    expect played("clerk", "end\n".repeat(7)).contains("THE GOSSIP WINS")
  })
}

test "the game asks for a role until it gets one" with scenarios {
  with_tool(() => {
    output = played("", "goose\n\n Clerk\r\n")
    expect output.count("Who are you?") == 3 and output.contains("What now, Clerk?")
    expect played("", "w\n").contains("WHO BELIEVES WHAT")
  })
}

test "the turn ends when the visits are spent" with scenarios {
  with_tool(() => {
    output = played("gossip", "tell basil\nembellish basil\n")
    expect output.contains("Day 1, 1 visit left") and output.contains("Day 2, 2 visits left")
  })
}

test "a mistake is explained, and costs nothing" with scenarios {
  (seat, line, reply) = each(
    ("gossip", "honk", "That isn't a command."),
    ("gossip", "correct agnes 3", "That's not a job for the Gossip."),
    ("gossip", "tell edith", "Friends on 3 geese: 0 for, 0 against, and it takes a lead of 2."),
    ("gossip", "tell agnes", "Agnes already believes in 3 geese"),
    ("gossip", "embellish edith", "Edith doesn't believe in any geese."),
    ("clerk", "correct clara 12", "Nobody has said anything about 12 geese."),
    ("clerk", "correct agnes 3", `trust the Clerk. First get "not 3" to one of Basil and Felix.`),
    ("clerk", "correct clara 3 via basil", "Basil doesn't hold that correction. Try the Clerk."),
  )

  with_tool(() => {
    output = played(seat, "{line}\n")
    allowance = if seat == "gossip" { 2 } else { 3 }
    expect output.contains(reply) and output.count("Day 1, {allowance} visits left") == 2
  })
}

test "quit or the end of input leaves with no election" with scenarios {
  with_tool(() => {
    for seat in ["", "clerk"] {
      for input in ["", "quit\n"] { expect played(seat, input).ends_with("Something honks.") }
    }
  })
}

test "a wrong argument exits with 2" with scenarios {
  with_tool(() => {
    for arguments in ["mayor", "--town geese", "--level fowl"] {
      expect run_command(arguments).exit_code == 2
    }
  })
}

test "asking for advice costs nothing" with scenarios {
  with_tool(() => {
    output = played("gossip", "map\nmoves\nforecast\nwho a\nhint\nhelp\n")
    expect output.count("Day 1, 2 visits left") == 7 and not output.contains("isn't a command")
  })
}
