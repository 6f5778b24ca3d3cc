// Puts an analysis into words, as the report for the design review. Each line is passed to `print`.
import ./analysis { Analysis, Request }
import ./outline { Entry }
import ./phrases { common_cause_text, title }

pub fn write<E>(analysis: Analysis, request: Request, print: fn(Str) fails E) {
  write_summary(analysis, print)
  write_coverage(analysis, request, print)
  write_ranking(analysis, print)
  write_combinations(analysis, print)
  write_outline(analysis, request, print)
}

pub fn write_too_large<E>(request: Request, print: fn(Str) fails E) {
  print(work_limit_line(request))
  print("The tree is too large to expand, so nothing was searched. Raise --max-work.")
}

fn write_summary<E>(analysis: Analysis, print: fn(Str) fails E) {
  tree = analysis.expansion.tree
  fault_count = tree.events.count(event => event is :fault)
  gate_count = tree.events.size - fault_count
  print("Outcome: {title(analysis.expansion.labels[tree.outcome()])}")
  if tree.failed is some(fault) {
    label = analysis.expansion.labels[fault]
    print("Already failed: {title(label)} ({analysis.outline.number(fault)})")
  }

  print("The tree has {fault_count.with_noun("fault")} and {gate_count.with_noun("gate")}.")
  if not analysis.expansion.unused.is_empty() {
    print("Defined, but not in the tree: {analysis.expansion.unused.join(", ")}")
  }
}

// Says how far the search and the tracing got.
fn write_coverage<E>(analysis: Analysis, request: Request, print: fn(Str) fails E) {
  print("")
  covered = analysis.findings.covered_size.with_noun("fault")
  match analysis.findings.ending {
    :already_caused => print("This fault alone causes the outcome.")
    :complete => print("The search is complete. Every smallest combination is listed, of any size.")
    :size_limit => {
      print("The search was CUT SHORT by the size limit of {covered}.")
      print("The list is whole up to that size. Larger combinations may exist: raise --max-size.")
    }
    :work_limit => {
      print(work_limit_line(request))
      if analysis.findings.covered_size == 0 {
        print("Not even the search for single faults finished: raise --max-work.")
      } else {
        print("The list is whole up to {covered}. Larger combinations may exist: raise --max-work.")
      }
    }
  }

  if not analysis.is_fully_traced() {
    print(
      "Tracing common causes was CUT SHORT by the work limit, from C{analysis.traced.size + 1} on: raise --max-work."
    )
  }
}

fn work_limit_line(request: Request) -> Text {
  "The search was CUT SHORT by the work limit of {request.max_work.with_noun("step")}."
}

fn write_ranking<E>(analysis: Analysis, print: fn(Str) fails E) {
  ranked = analysis.ranked else return
  print("")
  if ranked.whole_tree is some(whole_tree) {
    print("Probability of the outcome: {whole_tree.outcome}")
  } else {
    print("The outcome's probability was CUT SHORT by the work limit: raise --max-work.")
  }

  print("")
  print(list_heading("Likeliest listed combinations", ranked.likeliest.size))
  for entry in ranked.likeliest {
    combination = analysis.findings.combinations[entry.combination]
    names = combination.map(fault => analysis.expansion.fault_name(fault))
    print("  C{entry.combination + 1} {entry.figure} {names.join(" + ")}")
  }

  faults = ranked.whole_tree?.most_important else return
  print("")
  print(list_heading("Faults that matter most", faults.size))
  for entry in faults {
    percentage = "{entry.thousandths / 10}.{entry.thousandths % 10}%"
    name = analysis.expansion.fault_name(entry.fault)
    print("  {percentage} {name} ({analysis.outline.number(entry.fault)})")
  }
}

fn list_heading(name: Str, length: Size) -> Text {
  if length == 0 { "{name}: none" } else { "{name}:" }
}

// Every size that was covered gets a heading, since "none" is what a review hopes to record.
fn write_combinations<E>(analysis: Analysis, print: fn(Str) fails E) {
  // Each combination of a size that was covered is written once, and in order.
  claim before write_combination(_, index, _) { index == write_combination.calls.size }

  claim if succeeds {
    every index, combination in analysis.findings.combinations {
      (index < write_combination.calls.size) == (combination.size <= analysis.findings.covered_size)
    }
  }

  var start = 0
  for size in 1..analysis.findings.covered_size + 1 {
    invariant start == write_combination.calls.size and start <= analysis.findings.combinations.size
    invariant every index, combination in analysis.findings.combinations {
      (index < start) == (combination.size < size)
    }

    end = analysis.findings.combinations.partition_point(combination => combination.size <= size)
    write_size(analysis, size, start, end, print)
    start = end
  }
}

fn write_size<E>(analysis: Analysis, size: Size, start: Size, end: Size, print: fn(Str) fails E) {
  // A heading is over all the combinations of its size, and no others.
  proved require start <= end <= analysis.findings.combinations.size
  proved require every index, combination in analysis.findings.combinations {
    (start <= index < end) == (combination.size == size)
  }

  heading = if size == 1 { "Single faults" } else { "Combinations of {size} faults" }
  print("")
  print("{heading}: {if end == start { "none" } else { (end - start).with_commas() }}")
  for index in start..end { write_combination(analysis, index, print) }
}

fn write_combination<E>(analysis: Analysis, index: Size, print: fn(Str) fails E) {
  tag = "C{index + 1}"
  for position, fault in analysis.findings.combinations[index] {
    margin = if position == 0 { tag } else { "+".pad_start(tag.size) }
    print("  {margin} {title(analysis.expansion.labels[fault])} ({analysis.outline.number(fault)})")
  }

  causes = analysis.traced.get(index) else return
  for cause in causes {
    text = common_cause_text(analysis.expansion, analysis.outline, cause)
    print("  {"!".pad_start(tag.size)} {text}")
  }
}

fn write_outline<E>(analysis: Analysis, request: Request, print: fn(Str) fails E) {
  print("")
  print("Outline")
  for entry in analysis.outline.entries {
    print("{"  ".repeat(entry.depth)}{entry.number} {entry_text(analysis, entry, request)}")
  }
}

fn entry_text(analysis: Analysis, entry: Entry, request: Request) -> Text {
  label = analysis.expansion.labels[entry.event]
  var notes = List<Text>()
  if entry.is_repeat {
    notes.push("shared, see {analysis.outline.number(entry.event)}")
  } else {
    if label.part is some(part) { notes.push("instance of {part}") }
    notes.push(match label.rule {
      none => "fault"
      some(:all_of) => "ALL of"
      some(:any_of) => "ANY of"
      some(:at_least(count)) => "AT LEAST {count} of"
    })

    if analysis.expansion.tree.failed == entry.event {
      notes.push("FAILED")
    } else if request.rank is not none and label.probability is some(probability) {
      notes.push("{probability.figure()}")
    }

    if analysis.outline.is_shared(entry.event) { notes.push("shared") }
  }

  "{title(label)} [{notes.join(", ")}]".trim_start()
}
