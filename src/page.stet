// Indented lines of output, wrapped to fit a terminal.
import unicode/wrapping

const width = 100
const hanging_indent = 4

pub type Page { pub readonly text: Text }

pub fn Page.new() -> Page { Page { text: "" } }

pub fn Page.line(edit self, depth: Size, words: Str) {
  indent = depth * 2
  rows =
    wrapping.at_spaces(words, F64(width - indent - hanging_indent), word => F64(word.char_count()))
  for at, row in rows {
    @text.add(" ".repeat(if at == 0 { indent } else { indent + hanging_indent }))
    @text.add("{row}\n")
  }
}

// Adds nothing if there are no names.
pub fn Page.list(edit self, depth: Size, label: Str, names: [Text]) {
  if not names.is_empty() { @line(depth, "{label}: {names.join(", ")}") }
}

// Adds the text of another page.
pub fn Page.append(edit self, lines: Str) { @text.add(lines) }

test "a long line wraps under a hanging indent, and an empty list is left out" {
  var page = Page()
  page.list(1, "Nothing", [])
  page.list(1, "Names", List.filled(3, "x".repeat(40)))
  expect page.text == "  Names: {"x".repeat(40)}, {"x".repeat(40)},\n      {"x".repeat(40)}\n"
}
