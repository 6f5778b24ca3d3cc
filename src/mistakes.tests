// Puts a mistake in a form that a test can compare.
import scan
import ./budget { OutOfWork }
import ./notation { Mistake }

// Returns "LINE:COLUMN: MESSAGE" if `stage` finds a mistake in the text, and otherwise "accepted".
pub fn refusal<T>(stage: fn(Str) -> T fails Mistake | OutOfWork, text: Str) -> Text {
  _ = stage(text) catch Mistake(mistake) {
    position = scan.position(text, mistake.at)
    return "{position.line}:{position.column}: {mistake.message}"
  }

  "accepted"
}
