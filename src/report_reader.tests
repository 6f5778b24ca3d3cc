// Gets a report's lines, and reads back what they say. The readers that return events are for the
// report of a text from `notation_for`.
import ./analysis { Request }
import ./exact { Exact }
import ./job
import ./parser
import ./ranking
import ./search { MaxSize }
import ./tree { EventId, Tree }

// Event n is named `e` and its number.
pub fn notation_for(tree: Tree, probabilities: [Exact] = []) -> Text {
  var text = ""
  for id, event in tree.events {
    if id == tree.events.size - 1 { text.add("outcome ") }
    text.add(match event {
      :fault if not probabilities.is_empty() => "e{id} = fault @ {probabilities[id].written()}\n"
      :fault => "e{id} = fault\n"
      :gate(gate) => {
        inputs = gate.inputs.map(input => "e{input}").join(" ")
        "e{id} = at least {gate.needed} \{ {inputs} }\n"
      }
    })
  }

  text
}

pub fn report_lines(
  text: Str,
  max_size: MaxSize,
  rank: ranking.Count? = none,
  failed: [Text] = [],
) -> List<Text> {
  var lines = List<Text>()
  request = Request { max_size, max_work: 1_000_000, rank, failed }
  work = job.run(parser.parse(text), request, line => lines.push(line))
  expect work == :enough
  lines
}

// Returns the headings and the combinations.
pub fn listing(lines: [Text]) -> List<Text> {
  sections = lines.split_where(line => line.is_empty())
  sections[2..sections.size - 1].flat_map(section => copy section)
}

// Returns the number that follows these words in a report.
pub fn number_after(lines: [Text], words: Str) -> Int? {
  rest = try lines.join("\n").cut_text(words).1.map(text => "{text}")
  rest.cut(' ').0.to_int()
}

// Reads the combinations back from lines such as "  C2 e5 (1.1)" and "   + e7 (1.2)", and checks
// each one's number, each fault's place in the outline, and that those places are in order.
pub fn printed_combinations(lines: [Text]) -> List<List<Size>> {
  var combinations = List<List<Size>>(), places = List<List<List<Int>>>()
  for line in lines {
    [margin, name, place] = line.words().list() else continue
    if not place.starts_with("(") { continue }

    if margin != "+" {
      combinations.push([])
      places.push([])
      expect margin == "C{combinations.size}"
    }

    number = place.trim_chars(ascii_set("()"))
    expect lines.any(entry => entry.contains(" {number} {name} [fault"))
    places[places.size - 1].push(
      number.split('.').map(step => step.to_int() else panic("a number"))
    )
    combinations[combinations.size - 1].push(Size(name[1..].to_int() else panic("a number")))
  }

  expect places == places.map(faults => faults.sorted()).sorted_by(faults => (faults.size, faults))
  combinations
}

// Returns the number and the event in an outline's line such as "1.2 e7 [fault]".
pub fn fault_entry(line: Str) -> (Text, EventId)? {
  if not line.contains("[fault") { return none }
  words = line.words().list()
  (words[0], Size(words[1][1..].to_int() else panic("a number")))
}

// Picks one of the faults that lead to the outcome.
pub fn some_fault(tree: Tree, which: u8) -> EventId {
  faults = report_lines(notation_for(tree), 1).filter_map(line => fault_entry(line)?.1)
  faults[Int(which) % faults.size]
}
