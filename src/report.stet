// Writes the report for the design review.
import ./budget { Budget, OutOfWork }
import ./common_causes { CommonCause }
import ./expansion { Expansion, Label }
import ./families { Scenario, any_scenario }
import ./meaning { is_tree_of }
import ./notation { Document }
import ./outline { Entry, Outline }
import ./ranking { Ranking }
import ./search {
  Findings, MaxSize, counts_each_fault_once, invents_nothing, is_in_order_of_size,
  knows_if_already_caused, misses_nothing, repeats_nothing,
}

// With no `rank`, the report says nothing about probabilities. `failed` has each name that was
// given to --failed, since a second one is only refused after any mistake in the document.
pub data Limits {
  max_size: MaxSize,
  max_work: Size,
  rank: ranking.Count? = none,
  failed: List<Text> = [],
}

pub data WrongOption { message: Text }

// `traced` has the common causes of each combination, or of the first ones if that work ran out.
type Report {
  expansion: Expansion,
  findings: Findings,
  traced: List<List<CommonCause>>,
  ranked: Ranking?,
  outline: Outline,
  scenario: Scenario,
}
  // What's proved of the search is still true of what gets printed.
  claim misses_nothing(@findings, @expansion.tree, @scenario)
  claim invents_nothing(@findings, @expansion.tree, @scenario)
  claim repeats_nothing(@findings, @scenario)
  claim counts_each_fault_once(@findings) and is_in_order_of_size(@findings)
  claim knows_if_already_caused(@findings, @expansion.tree)

pub type Work = enough | ran_out

// Analyzes the document, and passes each line of its report to `print`. If the document has a
// mistake or an option is wrong, it fails before it prints anything.
pub fn write<E>(
  document: Document,
  limits: Limits,
  print: fn(Str) fails E,
  scenario: Scenario = any_scenario(),
) -> Work {
  // Unless the tree was too large, the combinations are written.
  claim if succeeds {
    Report.write_combinations returned _ or (lay_out failed OutOfWork(_) and result is :ran_out)
  }

  // They're from this document's tree, and a size limit that stopped them is the one chosen.
  claim before Report.write_combinations(report, _) {
    is_tree_of(document, report.expansion.tree.events, report.expansion.places)
      and report.findings.covered_size <= limits.max_size
      and if report.findings.ending is :size_limit {
        report.findings.covered_size == limits.max_size
      }
  }

  // The fault that has failed in it is the one that was named, and otherwise none has.
  claim before Report.write_combinations(report, _) {
    has_failed_as_named(report.expansion, limits.failed)
  }

  // The caller is told whenever the search ran out of work.
  claim if succeeds and result is :enough {
    every search.search returned findings { findings.ending is not :work_limit }
  }

  // The same goes for the ranking.
  claim if succeeds and result is :enough {
    every ranking.rank returned ranked { ranked.whole_tree is not none }
  }

  var budget = Budget { steps: limits.max_work }
  var (expanded, outline, widths) = lay_out(document, edit budget) catch OutOfWork(_) {
    print(work_limit_line(limits))
    print("The tree is too large to expand, so nothing was searched. Raise --max-work.")
    return :ran_out
  }

  apply_failed(edit expanded, limits.failed)
  if limits.rank is not none { ranking.check_probabilities(expanded) }
  findings = search.search(expanded.tree, widths, limits.max_size, edit budget, scenario)

  // Tracing has its own allowance, so that what a stopped search did find is still explained.
  budget = Budget { steps: limits.max_work }
  traced = common_causes.trace(
    expanded.tree,
    findings.combinations,
    cause => common_cause_text(expanded, outline, cause).size,
    edit budget,
  )

  // So has ranking, which therefore can't change what the search finds, or be stopped by it.
  budget = Budget { steps: limits.max_work }
  ranked = if findings.ending is :already_caused {
    none
  } else {
    limits.rank.map(count => ranking.rank(expanded, findings.combinations, count, edit budget))
  }

  report = Report { expansion: expanded, findings, traced, ranked, outline, scenario }
  report.write_summary(limits, print)
  report.write_ranking(print)
  report.write_combinations(print)
  report.write_outline(limits, print)
  if report.findings.ending is :work_limit
      or not report.is_fully_traced()
      or report.is_ranking_cut_short() {
    :ran_out
  } else {
    :enough
  }
}

// Also returns each event's width: the bytes of its title and its number, which are printed
// wherever it's mentioned. Expanding pays for the first mention, and this for the outline's others.
fn lay_out(document: Document, edit budget: Budget) -> (Expansion, Outline, List<Size>) {
  claim if succeeds { is_tree_of(document, result.0.tree.events, result.0.places) }
  claim if succeeds { result.0.tree.failed is none }

  expanded = expansion.expand(document, edit budget)
  outline = Outline(expanded.tree)
  widths: List<Size> = List.filled_by(expanded.labels.size, event => {
    title(expanded.labels[event]).size + outline.number(event).size
  })

  for entry in outline.entries {
    if entry.is_repeat { budget.spend_on_text(widths[entry.event]) }
  }

  (expanded, outline, widths)
}

spec fn has_failed_as_named(expanded: Expansion, names: [Text]) -> Bool {
  fault = expanded.tree.failed else return names.is_empty()
  names.size == 1 and expanded.is_fault_named(fault, names[0])
}

fn apply_failed(edit expanded: Expansion, names: [Text]) {
  if names.size > 1 {
    fail WrongOption { message: "--failed can only be given once" }
  }

  name = names.first() else return
  if not expanded.mark_failed(name) {
    fail WrongOption {
      message: "--failed needs the full name of a fault in the tree, and `{name}` isn't one",
    }
  }
}

fn Report.is_fully_traced(self) -> Bool { @traced.size == @findings.combinations.size }

fn Report.is_ranking_cut_short(self) -> Bool {
  @ranked is some(ranked) and ranked.whole_tree is none
}

fn Report.write_summary<E>(self, limits: Limits, print: fn(Str) fails E) {
  tree = @expansion.tree
  fault_count = tree.events.count(event => event is :fault)
  gate_count = tree.events.size - fault_count
  print("Outcome: {title(@expansion.labels[tree.outcome()])}")
  if tree.failed is some(fault) {
    print("Already failed: {title(@expansion.labels[fault])} ({@outline.number(fault)})")
  }

  print("The tree has {fault_count.with_noun("fault")} and {gate_count.with_noun("gate")}.")
  if not @expansion.unused.is_empty() {
    print("Defined, but not in the tree: {@expansion.unused.join(", ")}")
  }

  print("")
  covered = @findings.covered_size.with_noun("fault")
  match @findings.ending {
    :already_caused => print("This fault alone causes the outcome.")
    :complete => print("The search is complete. Every smallest combination is listed, of any size.")
    :size_limit => {
      print("The search was CUT SHORT by the size limit of {covered}.")
      print("The list is whole up to that size. Larger combinations may exist: raise --max-size.")
    }
    :work_limit => {
      print(work_limit_line(limits))
      if @findings.covered_size == 0 {
        print("Not even the search for single faults finished: raise --max-work.")
      } else {
        print("The list is whole up to {covered}. Larger combinations may exist: raise --max-work.")
      }
    }
  }

  if not @is_fully_traced() {
    print(
      "Tracing common causes was CUT SHORT by the work limit, from C{@traced.size + 1} on: raise --max-work."
    )
  }
}

fn work_limit_line(limits: Limits) -> Text {
  "The search was CUT SHORT by the work limit of {limits.max_work.with_noun("step")}."
}

fn Report.write_ranking<E>(self, print: fn(Str) fails E) {
  ranked = @ranked else return
  print("")
  if ranked.whole_tree is some(whole_tree) {
    print("Probability of the outcome: {whole_tree.outcome}")
  } else {
    print("The outcome's probability was CUT SHORT by the work limit: raise --max-work.")
  }

  print("")
  print(list_heading("Likeliest listed combinations", ranked.likeliest.size))
  for entry in ranked.likeliest {
    names = @findings.combinations[entry.combination].map(fault => @expansion.fault_name(fault))
    print("  C{entry.combination + 1} {entry.figure} {names.join(" + ")}")
  }

  faults = ranked.whole_tree?.most_important else return
  print("")
  print(list_heading("Faults that matter most", faults.size))
  for entry in faults {
    percentage = "{entry.thousandths / 10}.{entry.thousandths % 10}%"
    print("  {percentage} {@expansion.fault_name(entry.fault)} ({@outline.number(entry.fault)})")
  }
}

fn list_heading(name: Str, length: Size) -> Text {
  if length == 0 { "{name}: none" } else { "{name}:" }
}

// Every size that was covered gets a heading, since "none" is what a review hopes to record.
fn Report.write_combinations<E>(self, print: fn(Str) fails E) {
  // Each combination of a size that was covered is written once, and in order.
  claim before Report.write_combination(_, index, _) {
    index == Report.write_combination.calls.size
  }

  claim if succeeds {
    every index, combination in @findings.combinations {
      (index < Report.write_combination.calls.size) == (combination.size <= @findings.covered_size)
    }
  }

  var start = 0
  for size in 1..@findings.covered_size + 1 {
    invariant start == Report.write_combination.calls.size and start <= @findings.combinations.size
    invariant every index, combination in @findings.combinations {
      (index < start) == (combination.size < size)
    }

    end = @findings.combinations.partition_point(combination => combination.size <= size)
    @write_size(size, start, end, print)
    start = end
  }
}

fn Report.write_size<E>(self, size: Size, start: Size, end: Size, print: fn(Str) fails E) {
  // A heading is over all the combinations of its size, and no others.
  proved require start <= end <= @findings.combinations.size
  proved require every index, combination in @findings.combinations {
    (start <= index < end) == (combination.size == size)
  }

  heading = if size == 1 { "Single faults" } else { "Combinations of {size} faults" }
  print("")
  print("{heading}: {if end == start { "none" } else { (end - start).with_commas() }}")
  for index in start..end { @write_combination(index, print) }
}

fn Report.write_combination<E>(self, index: Size, print: fn(Str) fails E) {
  tag = "C{index + 1}"
  for position, fault in @findings.combinations[index] {
    margin = if position == 0 { tag } else { "+".pad_start(tag.size) }
    print("  {margin} {title(@expansion.labels[fault])} ({@outline.number(fault)})")
  }

  causes = @traced.get(index) else return
  for cause in causes {
    print("  {"!".pad_start(tag.size)} {common_cause_text(@expansion, @outline, cause)}")
  }
}

fn common_cause_text(expanded: Expansion, outline: Outline, cause: CommonCause) -> Text {
  fault = expanded.fault_name(cause.fault)
  gate = outline.number(cause.gate)
  var inputs = cause.inputs.map(index => "{gate}.{index + 1}")
  last = inputs.pop() else panic("a common cause has several inputs")
  "Common cause: {fault} is behind {inputs.join(", ")} and {last}, which gate {gate} counts as separate."
}

fn Report.write_outline<E>(self, limits: Limits, print: fn(Str) fails E) {
  print("")
  print("Outline")
  for entry in @outline.entries {
    print("{"  ".repeat(entry.level + 1)}{entry.number} {@entry_text(entry, limits)}")
  }
}

fn Report.entry_text(self, entry: Entry, limits: Limits) -> Text {
  label = @expansion.labels[entry.event]
  var notes = List<Text>()
  if entry.is_repeat {
    notes.push("shared, see {@outline.number(entry.event)}")
  } else {
    if label.part is some(part) { notes.push("instance of {part}") }
    notes.push(match label.rule {
      none => "fault"
      some(:all_of) => "ALL of"
      some(:any_of) => "ANY of"
      some(:at_least(count)) => "AT LEAST {count} of"
    })

    if @expansion.tree.failed == entry.event {
      notes.push("FAILED")
    } else if limits.rank is not none and label.probability is some(probability) {
      notes.push("{probability.figure()}")
    }

    if @outline.is_shared(entry.event) { notes.push("shared") }
  }

  "{title(label)} [{notes.join(", ")}]".trim_start()
}

// This is empty for a gate that has neither a name nor a description.
fn title(label: Label) -> Text {
  [label.name, label.description].filter_map(text => text).join(": ")
}
