// Helpers for writing sentences that fit a terminal.
import unicode/wrapping
import ./town { Resident }

const line_width = 78

// Refills the text as one paragraph. Every line after the first is indented as far as the label
// reaches.
pub fn wrap(text: Str, label: Str = "") -> Text {
  flowing = text.replace("\n", " ")
  rows = wrapping.at_spaces(flowing, F64(line_width - label.size), word => F64(word.char_count()))
  label + rows.join("\n" + " ".repeat(label.size))
}

pub fn bullet(text: Str) -> Text { wrap(text, "  - ") }

pub fn heading(title: Str) -> Text { "\n" + "== {title} ".pad_end(line_width, '=') }

pub fn series(items: [Text]) -> Text {
  match items {
    [] => "nobody"
    [only] => only
    [.., last] => "{items[..items.size - 1].join(", ")} and {last}"
  }
}

pub fn names(residents: [Resident]) -> Text { series(residents.map(who => "{who.title}")) }

expect names([]) == "nobody" and names([:agnes]) == "Agnes"
expect names([:agnes, :basil, :clara]) == "Agnes, Basil and Clara"
expect bullet("honk ".repeat(16)) == "  -" + " honk".repeat(15) + "\n    honk"
expect wrap("three\ngeese") == "three geese"
