// Plain text for a terminal. Names and saved surveys may hold anything, so every line is cleaned of
// control characters.
import printf
import unicode
import unicode/wrapping

const width = 100

pub type Page { pub readonly text: Text = "" }

pub fn Page.new() -> Page { Page {} }

pub fn Page.line(edit self, line: Str = "") {
  @text.add(printf.replace_control_chars(line))
  @text.add("\n")
}

pub fn Page.heading(edit self, title: Str) {
  @line()
  @line(title)
  @line("=".repeat(title.size))
}

pub fn Page.paragraph(edit self, text: Str, indent: Size = 0) {
  for row in wrapping.at_spaces(text, F64(width - indent), word => F64(word.char_count())) {
    @line(" ".repeat(indent) + row)
  }
}

pub fn Page.columns(edit self, rows: [List<Text>], indent: Size = 0) {
  for row in unicode.format_table(rows, []).lines() { @line(" ".repeat(indent) + row) }
}

test "a line can't start another, or move the cursor" {
  var page = Page {}
  page.line("a\nb\u{1b}[2J")
  expect page.text == "a\u{fffd}b\u{fffd}[2J\n"
}
