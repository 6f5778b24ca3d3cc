// The parts of a file that are written for people: its descriptions and its comments. Neither goes
// on past an LF.
import scan
import ./notation { Mistake, name_bytes }
import ./unseen { code_point }

// These begin or end a description, an escape or a comment.
const marks = ascii_set("\"\\#")

// Returns none if no description comes next, or it's blank.
pub fn read_description(edit input: scan.Scanner) -> Text? {
  if not input.eat_token("\"") { return none }

  opening_quote = input.offset() - 1
  var description = ""
  loop {
    description.add(input.eat_chars_while(c => c is not '"' | '\\' and not c.is_unsafe_to_print()))
    if input.eat("\"") {
      return if description.is_blank() { none } else { description }
    }

    escaped = eat_escape(edit input) else fail description_mistake(input, opening_quote)
    description.push_char(escaped)
  }
}

// Returns the character that an escape stands for, if one comes next.
fn eat_escape(edit input: scan.Scanner) -> Char? {
  if input.eat(`\"`) { '"' } else if input.eat(`\\`) { '\\' } else { none }
}

// Says why a description can't go on with what comes next.
fn description_mistake(input: scan.Scanner, opening_quote: Size) -> Mistake {
  unclosed = "this description has no closing quote on its line"
  next: Char? = if input.rest.starts_with("\r\n") { '\n' } else { input.peek() }
  match next {
    none | some('\n') => Mistake { at: opening_quote, message: unclosed }

    // `with_unseen_named` only names a character that the mistake points at.
    some('\r') => Mistake {
      at: opening_quote,
      message: "{unclosed}, which ends at {code_point('\r')}",
    }
    some('\\') => Mistake { at: input.offset(), message: "write a backslash as `\\\\`" }
    else => Mistake {
      at: input.offset(),
      message: "a description can't have a tab, a control character or a direction mark",
    }
  }
}

// Refuses a `#` that could hide a fault from the parser. A stray line break is reported first, even
// if a comment on an earlier line touches a word.
pub fn check_comments(text: Str) {
  var input = scan.new(text), first_touching: Size? = none
  loop {
    _ = input.eat_until('#')
    if input.is_at_end() { break }

    // This rule is the more cautious of the two: it applies even if the `#` is in a description.
    hash = input.offset()
    if stray_line_break(input.eat_until('\n')) is some(at) {
      fail Mistake {
        at: hash + at,
        message: "a comment's line has to end with LF or CR LF, "
          + "and this is another kind of line break",
      }
    }

    line_start = if text[..hash].find_last('\n') is some(at) { at + 1 } else { 0 }
    line = input.text_since(line_start)
    if first_touching is none and comment_start(line) is some(at) and ends_in_word(line[..at]) {
      first_touching = line_start + at
    }
  }

  // As a name and a comment, `valve#2 = fault` would be the shared `valve`.
  if first_touching is some(at) {
    fail Mistake { at, message: "a name can't have a `#`, and a comment needs a space before it" }
  }
}

// A comment begins at a line's first `#` that's outside any description.
fn comment_start(line: Str) -> Size? {
  var input = scan.new(line), is_in_description = false
  loop {
    _ = input.eat_until_one_of(marks)
    if is_in_description and eat_escape(edit input) is not none { continue }

    at = input.offset()
    mark = try input.next()
    if mark == '#' and not is_in_description { return at }
    if mark == '"' { is_in_description = not is_in_description }
  }
}

fn ends_in_word(text: Str) -> Bool { text.bytes.last() is some(last) and name_bytes.has(last) }

// Finds a line break that has more text after it. Some editors start a line there, and would show
// the rest of a comment as notation. Either reading could hide a fault, so neither is chosen.
fn stray_line_break(line: Str) -> Size? {
  var input = scan.new(line)
  _ = input.eat_chars_while(c => not is_line_break(c))
  if input.rest.chars.any(c => not c.is_space()) { input.offset() } else { none }
}

fn is_line_break(c: Char) -> Bool {
  c is '\n' | '\r' | '\u{b}' | '\u{c}' | '\u{85}' | '\u{2028}' | '\u{2029}'
}
