import ./model
import ./parser
import ./tree { Tree }

// Event n is named `e` and its number.
fn notation_for(tree: Tree) -> Text {
  var text = ""
  for id, event in tree.events {
    if id == tree.events.size - 1 { text.add("outcome ") }
    text.add(match event {
      :fault => "e{id} = fault\n"
      :gate(gate) => {
        inputs = gate.inputs.map(input => "e{input}").join(" ")
        "e{id} = at least {gate.needed} \{ {inputs} }\n"
      }
    })
  }

  text
}

// Reads the combinations back from lines such as "  C2 e5 (1.1)" and "   + e7 (1.2)", and checks
// each one's number and each fault's place in the outline.
fn printed_combinations(lines: [Text]) -> List<List<Size>> {
  var combinations = List<List<Size>>()
  for line in lines {
    [margin, name, place] = line.words().list() else continue
    if not place.starts_with("(") { continue }

    if margin != "+" {
      combinations.push([])
      expect margin == "C{combinations.size}"
    }

    expect lines.any(entry => entry.contains(" {place.trim_chars(ascii_set("()"))} {name} [fault"))
    combinations[combinations.size - 1].push(Size(name[1..].to_int() else panic("a number")))
  }

  combinations
}

test "from text to report, what's printed is what trying every set of faults finds" (seed: u32) {
  tree = model.random_tree(seed)
  all = model.combinations(tree)
  for max_size in 1..=4 {
    var lines = List<Text>()
    limits = Limits { max_size, max_work: 1_000_000 }
    expect write(parser.parse(notation_for(tree)), limits, line => lines.push(line)) == :enough

    printed = printed_combinations(lines)
    expect printed.map(faults => faults.size).is_sorted()
    expect printed.map(faults => faults.sorted()).sorted()
      == all.filter(faults => faults.size <= max_size).sorted()

    is_cut_short = lines.any(line => line.contains("CUT SHORT by the size limit of {max_size} "))
    expect is_cut_short != lines.any(line => line.contains("The search is complete"))
    expect is_cut_short or printed.size == all.size
  }
}
