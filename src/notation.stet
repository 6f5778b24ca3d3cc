// A fault tree as it's written, before its names are looked up. Each `at` is an offset in the text.
import ./probability { Probability }

// Something that's wrong in the text, in words for its author.
pub data Mistake { at: Size, message: Text }

// Deeper trees are refused, since they could overflow the stack.
pub const depth_limit = 1_000

pub const name_bytes = ascii_set_where(c => c is 'a'..='z' | 'A'..='Z' | '0'..='9' | '_' | '-')

// Definitions and parts are known by their positions in the document's lists.
pub type DefinitionId = Size
pub type PartId = Size

// `names` has the definitions that are outside any part.
pub data Document {
  definitions: List<Definition>,
  names: Map<Text, DefinitionId>,
  parts: List<Part>,
  part_names: Map<Text, PartId>,
  outcome: DefinitionId,
}

// A subtree that each instance gets its own copy of. `names` has the definitions inside it.
// `parameters` stand for causes that each instance is given, such as the supply that it runs on.
pub data Part {
  name: Name,
  parameters: List<Name>,
  names: Map<Text, DefinitionId>,
  body: DefinitionId,
}

// A part's body has no name, and a gate inside another gate needn't. `part` is the one it's in.
pub data Definition {
  at: Size,
  name: Text?,
  description: Text?,
  form: Form,
  probability: WrittenProbability? = none,
  part: PartId? = none,
}

pub type Form = fault | gate(Rule, List<Input>) | instance(part: Name, arguments: List<Reference>)
pub type Rule = all_of | any_of | at_least(Size)
pub type Input = defined(DefinitionId) | named(Reference)
pub data Name { at: Size, text: Text }
pub data WrittenProbability { at: Size, value: Probability }

// In `primary.board.cpu`, `inner` has the last two names. Each is inside the instance before it.
pub data Reference { first: Name, inner: List<Name> = [] }

pub fn Rule.needed(self, input_count: Size) -> Size {
  match self {
    :all_of => input_count
    :any_of => 1
    :at_least(count) => count
  }
}
