// The phrases that a report may repeat many times. The analysis counts their lengths as work, so
// rewording one changes where a work limit falls.
import ./common_causes { CommonCause }
import ./expansion { Expansion, Label }
import ./outline { Outline }

// This is empty for a gate that has neither a name nor a description.
pub fn title(label: Label) -> Text {
  [label.name, label.description].filter_map(text => text).join(": ")
}

pub fn common_cause_text(expanded: Expansion, outline: Outline, cause: CommonCause) -> Text {
  fault = expanded.fault_name(cause.fault)
  gate = outline.number(cause.gate)
  var inputs = cause.inputs.map(index => "{gate}.{index + 1}")
  last = inputs.pop() else panic("a common cause has several inputs")
  "Common cause: {fault} is behind {inputs.join(", ")} and {last}, which gate {gate} counts as separate."
}
