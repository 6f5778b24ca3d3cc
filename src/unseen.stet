// Names the characters that an editor doesn't show, where a line and a column are little help.
import ./notation { Mistake }

pub fn code_point(c: Char) -> Text { "U+{Int(c).hex(4).upper_ascii()}" }

pub fn with_unseen_named(take mistake: Mistake, text: Str) -> Mistake {
  if text[mistake.at..].chars.first() is some(c) and (c.is_unsafe_to_print() or "{c}".is_blank()) {
    mistake.message.add(". The character here is {code_point(c)}")
  }

  mistake
}
