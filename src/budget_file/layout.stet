// Splits a budget file into labeled lines and sections, without knowing what their values mean.
import unicode
import /src/mistake { Mistake }
import /src/values

// A line such as "ceiling: 5,000". The label is in lower case.
pub data Entry { line: Int, label: Text, value: Text }

// A "cost:" or "funder:" line, and the lines that follow it.
pub data Section { head: Entry, entries: List<Entry> }

pub fn Entry.mistake(self, take message: Text) -> Mistake { Mistake { line: @line, message } }

pub fn Entry.read<T: Owned>(self, parse: fn(Str) -> T fails values.BadValue) -> T {
  parse(@value) catch e { fail @mistake(e.message) }
}

// Editors may start a new line at any of these. What followed one would look like a term of its
// own, but be lost in a comment or a title.
fn has_stray_break(line: Str) -> Bool {
  unicode.trim(line).chars
    .any(c => c is '\r' | '\u{b}' | '\u{c}' | '\u{85}' | '\u{2028}' | '\u{2029}')
}

// A # by itself may begin a comment, which mustn't end up in a name or be shown to a funder. One
// that's part of a word, as in "Van #2" or "#iwill Fund", is just text.
fn has_late_comment(content: Str) -> Bool {
  content.words().any(word => word.bytes.all(byte => byte == '#'))
}

fn with_single_spaces(line: Str) -> Text { unicode.words(line).join(" ") }

pub fn read_entries(text: Str) -> List<Entry> {
  // Only blank lines and comments are skipped.
  claim if succeeds {
    every index, raw in text.lines() {
      if with_single_spaces(raw) returns content and content.size > 0 and content[0] != '#' {
        any entry in result { entry.line == index + 1 }
      }
    }
  }

  var entries = List<Entry>()
  for index, raw in text.lines() {
    line = index + 1
    if has_stray_break(raw) {
      fail Mistake { line, message: "the line has an unusual line break in it, so retype it" }
    }

    content = with_single_spaces(raw)
    if content.is_empty() or content.starts_with("#") { continue }
    if content.has_controls() {
      fail Mistake { line, message: "the line has a control character" }
    }

    if has_late_comment(content) {
      fail Mistake {
        line,
        message: "a comment needs a line of its own, so move it or leave out the #",
      }
    }

    (label, some(value)) = content.cut(':')
      else fail Mistake { line, message: "expected a label, a colon and a value" }
    if value.is_blank() {
      fail Mistake { line, message: "nothing follows \"{content}\"" }
    }

    entries.push(Entry { line, label: label.trim().lower_ascii(), value: value.trim() })
  }

  entries
}

fn Entry.starts_section(self) -> Bool { @label is "cost" | "funder" }

spec fn joined(sections: [Section]) -> [Entry] {
  sections.flat_map(section => [section.head] + section.entries)
}

// Returns the lines before the first section, and the sections.
pub fn split_sections(take entries: List<Entry>) -> (List<Entry>, List<Section>) {
  // No line is lost, or moved to another cost or funder.
  claim result.0 + joined(result.1) == entries
  claim every entry in result.0 { not entry.starts_section() }
  claim every section in result.1 {
    section.head.starts_section() and every entry in section.entries { not entry.starts_section() }
  }

  var opening = List<Entry>(), sections = List<Section>()
  for done, entry in take entries {
    invariant opening + joined(sections) == (old entries)[..done]

    if entry.starts_section() {
      sections.push(Section { head: entry, entries: [] })
    } else if sections.is_empty() {
      opening.push(entry)
    } else {
      sections[sections.size - 1].entries.push(entry)
    }
  }

  (opening, sections)
}

pub spec fn has_label(entries: [Entry], label: Str) -> Bool {
  any entry in entries { entry.label == label }
}

pub fn refuse_other_labels(entries: [Entry], labels: [Str], place: Str) {
  claim succeeds == every entry in entries {
    any label in labels { label == entry.label }
  }

  for entry in entries {
    if not labels.any(label => label == entry.label) {
      fail entry.mistake(
        "\"{entry.label}\" doesn't belong {place}, where the labels are: {labels.join(", ")}"
      )
    }
  }
}

pub fn find_once(entries: [Entry], label: Str) -> Entry? {
  claim if succeeds {
    every entry in entries {
      if entry.label == label { result == entry }
    }
  }

  claim if succeeds and result is some(entry) { entry.label == label and entries.has(entry) }

  found = entries.filter(entry => entry.label == label)
  if found.size > 1 {
    fail found[1].mistake("\"{label}\" was already given on line {found[0].line}")
  }

  found.first()
}

pub fn Section.required(self, label: Str) -> Entry {
  find_once(@entries, label) else fail @head.mistake("{@head.value} needs a \"{label}:\" line")
}
