// Writes the report for the design review.
import ./budget { Budget, OutOfWork }
import ./expansion { Expansion, Label }
import ./families { Combination }
import ./notation { Document }
import ./outline { Entry, Outline }
import ./search { Ending, Findings, MaxSize }

pub data Limits { max_size: MaxSize, max_work: Size }

type Report { expansion: Expansion, findings: Findings, outline: Outline }

// Analyzes the document, and passes each line of its report to `print`. If the document has a
// mistake, it fails before it prints anything.
pub fn write<E>(document: Document, limits: Limits, print: fn(Str) fails E) -> Ending {
  var budget = Budget { steps: limits.max_work }
  expanded = expansion.expand(document, edit budget) catch OutOfWork(_) {
    print(work_limit_line(limits))
    print("The tree is too large to expand, so nothing was searched. Raise --max-work.")
    return :work_limit
  }

  findings = search.search(expanded.tree, limits.max_size, edit budget)
  report = Report { outline: Outline(expanded.tree), expansion: expanded, findings }
  report.write_summary(limits, print)
  report.write_combinations(print)
  report.write_outline(print)
  report.findings.ending
}

fn Report.write_summary<E>(self, limits: Limits, print: fn(Str) fails E) {
  tree = @expansion.tree
  fault_count = tree.events.count(event => event is :fault)
  gate_count = tree.events.size - fault_count
  print("Outcome: {title(@expansion.labels[tree.outcome()])}")
  print("The tree has {fault_count.with_noun("fault")} and {gate_count.with_noun("gate")}.")
  if not @expansion.unused.is_empty() {
    print("Defined, but not in the tree: {@expansion.unused.join(", ")}")
  }

  print("")
  covered = @findings.covered_size.with_noun("fault")
  match @findings.ending {
    :complete => print("The search is complete. Every smallest combination is listed, of any size.")
    :size_limit => {
      print("The search was CUT SHORT by the size limit of {covered}.")
      print("The list is whole up to that size. Larger combinations may exist: raise --max-size.")
    }
    :work_limit => {
      print(work_limit_line(limits))
      if @findings.covered_size == 0 {
        print("Not even the search for single faults finished: raise --max-work.")
      } else {
        print("The list is whole up to {covered}. Larger combinations may exist: raise --max-work.")
      }
    }
  }
}

fn work_limit_line(limits: Limits) -> Text {
  "The search was CUT SHORT by the work limit of {limits.max_work.with_noun("step")}."
}

// Every size that was covered gets a heading, since "none" is what a review hopes to record.
fn Report.write_combinations<E>(self, print: fn(Str) fails E) {
  var number = 0
  for size in 1..=@findings.covered_size {
    count = @findings.combinations.count(combination => combination.size == size)
    heading = if size == 1 { "Single faults" } else { "Combinations of {size} faults" }
    print("")
    print("{heading}: {if count == 0 { "none" } else { count.with_commas() }}")
    for combination in @findings.combinations {
      if combination.size != size { continue }
      number += 1
      @write_combination("C{number}", combination, print)
    }
  }
}

fn Report.write_combination<E>(self, tag: Str, combination: Combination, print: fn(Str) fails E) {
  for index, fault in combination {
    margin = if index == 0 { tag } else { "+".pad_start(tag.size) }
    print("  {margin} {title(@expansion.labels[fault])} ({@outline.number(fault)})")
  }
}

fn Report.write_outline<E>(self, print: fn(Str) fails E) {
  print("")
  print("Outline")
  for entry in @outline.entries {
    print("{"  ".repeat(entry.level + 1)}{entry.number} {@entry_text(entry)}")
  }
}

fn Report.entry_text(self, entry: Entry) -> Text {
  label = @expansion.labels[entry.event]
  var notes = List<Text>()
  if entry.is_repeat {
    notes.push("shared, see {@outline.number(entry.event)}")
  } else {
    if label.part is some(part) { notes.push("instance of {part}") }
    notes.push(match label.rule {
      none => "fault"
      some(:all_of) => "ALL of"
      some(:any_of) => "ANY of"
      some(:at_least(count)) => "AT LEAST {count} of"
    })

    if @outline.is_shared(entry.event) { notes.push("shared") }
  }

  "{title(label)} [{notes.join(", ")}]".trim_start()
}

// This is empty for a gate that has neither a name nor a description.
fn title(label: Label) -> Text {
  [label.name, label.description].filter_map(text => text).join(": ")
}
