// How a test plays a game. It takes an `Opening`, types some lines, and reads what came back:
//
//   test "..." with scenarios {
//     seen = clerk_day_2.play(["correct olive 4", "map"])
//     expect seen[1].reply.contains("On the road")
//   }
import ./fixtures { unwrapped }
import ./main { run_main }

// The program's arguments, and the lines that bring the game to where a test begins.
pub data Opening { arguments: Text, lines: List<Text> = [] }

// Most examples are set in town 8.
pub const gossip_day_1 = Opening { arguments: "gossip --town 8" }
pub const clerk_day_1 = Opening { arguments: "clerk --town 8" }
pub const clerk_day_2 = clerk_day_1.then(["correct lloyd 3", "correct olive 3", "correct agnes 3"])

// With no seat, the game asks for one.
pub fn easy_town_1(seat: Str) -> Opening { Opening { arguments: "{seat} --town 1 --level easy" } }

pub fn Opening.then(self, lines: [Str]) -> Opening {
  Opening { arguments: @arguments, lines: @lines + lines.map(line => "{line}") }
}

// Types the opening's lines and then these, and ends the input. Returns all that was printed.
pub fn Opening.transcript(self, lines: [Str]) -> Text {
  ran = run_main(@arguments, @then(lines).lines.map(line => "{line}\n").join(""))
  expect ran.exit_code == 0 and ran.stderr == ""
  expect ran.stdout.ends_with("\n") and ran.stdout.lines().all(line => line.size < 80)
  ran.stdout
}

// What a line printed, and the prompt that came next.
pub data Exchange { reply: Text, prompt: Text }

// Cuts the transcript into an exchange for each of these lines, so none of them may end the game.
pub fn Opening.play(self, lines: [Str]) -> List<Exchange> {
  var found = List<Exchange>(), reply = List<Text>()
  for line in @transcript(lines).lines() {
    if line.contains("What now") {
      found.push(Exchange { reply: reply.join("\n").trim_suffix("\n"), prompt: line })
      reply.clear()
    } else {
      reply.push(line)
    }
  }

  expect found.size == 1 + @lines.size + lines.size
  found.last_items(lines.size)
}

// The count in the forecast's last line, if the reply ends with that.
pub fn Exchange.believers(self) -> Int? {
  rest = try @reply.lines().last()?.strip_prefix("Believers at the vote: ")
  rest.cut('.').0.to_int()
}

// Checks that the command prints what these lines do, and returns its exchange, unwrapped.
pub fn same_as_lines(opening: Opening, command: Str, lines: [Str]) -> Exchange {
  together = opening.play([command])[0]
  apart = opening.play(lines)
  expect together.reply == apart.map(exchange => exchange.reply).join("\n")
  expect together.prompt == apart[apart.size - 1].prompt
  Exchange { reply: unwrapped(together.reply), prompt: together.prompt }
}

// Replies that several files expect. They're spelled out here, and not taken from the program.
pub const not_rehearsing = "You aren't rehearsing. Type try to start."
pub const votes_are_in = "The votes are in. Type back, keep or drop."
pub const no_such_name = "Nobody of that name lives here. A first letter will do."
pub const not_all_names = """
  Not all of those words are names. A first letter will do for a name.
  Put only spaces between names, and give a version as a number, such as 3.
  """
