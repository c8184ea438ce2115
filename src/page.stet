// Indented lines of output, wrapped to fit a terminal.
import unicode/wrapping

const width = 100
const hanging_indent = 4
const sample_size = 4

pub type Detail = brief | full
pub type Page { pub readonly text: Text, detail: Detail }

pub spec fn keeps_all_of(before: [u8], after: [u8]) -> Bool {
  every part: Text {
    if before.contains(part) { after.contains(part) }
  }
}

pub fn Page.new(detail: Detail) -> Page { Page { text: "", detail } }

pub fn Page.line(edit self, depth: Size, words: Str) {
  claim keeps_all_of(old @text, @text)

  indent = depth * 2
  rows =
    wrapping.at_spaces(words, F64(width - indent - hanging_indent), word => F64(word.char_count()))
  for at, row in rows {
    @text.add(" ".repeat(if at == 0 { indent } else { indent + hanging_indent }))
    @text.add("{row}\n")
  }
}

// Adds nothing if there are no names.
pub fn Page.list(edit self, depth: Size, label: Str, names: [Text]) {
  claim keeps_all_of(old @text, @text)

  if not names.is_empty() { @line(depth, "{label}: {names.join(", ")}") }
}

// A list that a brief page may cut short, since fifty names would bury the diagnosis.
pub fn Page.sample(edit self, depth: Size, label: Str, names: [Text]) {
  if @detail is :full or names.size <= sample_size + 1 {
    @list(depth, label, names)
  } else {
    @line(depth, "{label}: {names[..sample_size].join(", ")} and {names.size - sample_size} more")
  }
}

// Adds the text of another page.
pub fn Page.append(edit self, lines: Str) {
  claim keeps_all_of(old @text, @text) and @text.contains(lines)

  @text.add(lines)
}

test "a long line wraps under a hanging indent, and an empty list is left out" {
  var page = Page(:brief)
  page.list(1, "Nothing", [])
  page.list(1, "Names", List.filled(3, "x".repeat(40)))
  expect page.text == "  Names: {"x".repeat(40)}, {"x".repeat(40)},\n      {"x".repeat(40)}\n"
}

test "wrapping neither drops nor splits a name, however long it is" (sizes: List<u8>, depth: u8) {
  names = sizes.map(size => "東\u{3000}\u{a0}-{"x".repeat(size)}")
  var page = Page(:full)
  page.line(depth % 4, names.join(" "))
  expect page.text.words().map(word => "{word}") == names
}

test "only a brief page cuts a sample short" {
  names = List.filled_by(6, at => "{at}")
  var brief = Page(:brief), full = Page(:full)
  brief.sample(0, "Five", names[..5])
  brief.sample(0, "Six", names)
  full.sample(0, "Six", names)
  expect brief.text == "Five: 0, 1, 2, 3, 4\nSix: 0, 1, 2, 3 and 2 more\n"
  expect full.text == "Six: 0, 1, 2, 3, 4, 5\n"
}
