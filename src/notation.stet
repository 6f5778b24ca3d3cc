// A fault tree as it's written, before its names are looked up. Each `at` is an offset in the text.

// Something that's wrong in the text, in words for its author.
pub data Mistake { at: Size, message: Text }

// Deeper trees are refused, since they could overflow the stack.
pub const max_levels = 1_000

// A definition is known by its position in the document's list.
pub type DefinitionId = Size

pub data Document {
  definitions: List<Definition>,
  names: Map<Text, DefinitionId>,
  outcome: DefinitionId,
}

// Only a gate inside another gate can go without a name.
pub data Definition { at: Size, name: Text?, description: Text?, form: Form }

pub type Form = fault | gate(Rule, List<Input>)
pub type Rule = all_of | any_of | at_least(Size)
pub type Input = defined(DefinitionId) | named(Reference)
pub data Reference { at: Size, name: Text }

pub fn Rule.needed(self, input_count: Size) -> Size {
  match self {
    :all_of => input_count
    :any_of => 1
    :at_least(count) => count
  }
}
