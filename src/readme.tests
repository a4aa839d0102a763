// README.md's first turn has to run as shown.
import server/scenarios
import ./playing { clerk_day_1 }

const readme: [u8] = embed "../README.md"

// The first turn is in the page's fenced blocks, where "> " marks a line that the player types.
test "the first turn prints just what the README shows" with scenarios {
  var typed = List<Text>(), printed = "", is_in_block = false
  for line in readme.utf8_lossy().lines() {
    if line.starts_with("```") {
      is_in_block = not is_in_block
    } else if is_in_block {
      if line.strip_prefix("> ") is some(command) {
        typed.push(command)
      } else {
        printed.add("{line}\n")
      }
    }
  }

  expect typed == ["correct lloyd 3", "correct olive agnes 3"]
  expect clerk_day_1.transcript(typed.map(line => line[..])).contains(printed)
}
