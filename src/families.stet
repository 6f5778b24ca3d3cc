// Families of fault combinations, kept in a zero-suppressed decision diagram. Families share their
// common parts, so the billion ways to fail three channels of a thousand faults take 3,000 nodes.
//
// No family has a combination that contains another.
import ./budget { Budget }
import ./tree { EventId }

// The ids of some faults, in rising order.
pub type Combination = List<EventId>

// A family is known by the position of its node.
pub type Family = Size

pub const never_occurs: Family = 0   // It has no combinations.
pub const always_occurs: Family = 1  // It has just the empty combination.

// `fault` is the lowest one in the family. `lacking` has the combinations that lack it, and
// `having` has the rest of each combination that has it.
data Node { fault: EventId, lacking: Family, having: Family }

type Operation =
  | either(Family, Family)      // The smallest combinations that are in one or the other.
  | both(Family, Family, Size)  // The smallest unions of one from each, of at most this size.
  | without(Family, Family)     // Those of the first that contain none of the second.

pub type Families {
  nodes: List<Node>,
  by_node: Map<Node, Family>,
  answers: Map<Operation, Family>,

  // Whether a combination has been left out for its size.
  pub readonly has_dropped: Bool,
}

// Every fault's id has to be less than `fault_count`.
pub fn Families.new(fault_count: Size) -> Families {
  // The two constant families sort after every fault, and have nothing to split on.
  constants = [never_occurs, always_occurs].map(family => {
    Node { fault: fault_count, lacking: family, having: never_occurs }
  })

  Families { nodes: constants, by_node: Map(), answers: Map(), has_dropped: false }
}

// Returns the family whose only combination is this one fault.
pub fn Families.single(edit self, fault: EventId) -> Family {
  @join(fault, never_occurs, always_occurs)
}

// The two constant families count as having a fault past all the others.
pub fn Families.lowest_fault(self, family: Family) -> EventId { @nodes[family].fault }

pub fn Families.either(edit self, a: Family, b: Family, edit budget: Budget) -> Family {
  @apply(:either(a, b), edit budget)
}

pub fn Families.both(
  edit self,
  a: Family,
  b: Family,
  max_size: Size,
  edit budget: Budget,
) -> Family {
  @apply(:both(a, b, max_size), edit budget)
}

// A chain of `lacking` links is as long as the tree is wide, so this follows it with a loop. It
// only recurses through `having` links, of which there are no more than a combination has faults.
fn Families.apply(edit self, operation: Operation, edit budget: Budget) -> Family {
  var waiting = List<Operation>(), next = operation, answer = never_occurs
  loop {
    budget.spend(1)
    if @known_answer(next) is some(known) {
      answer = known
      break
    }

    waiting.push(next)
    next = @lacking_part(next)
  }

  for step in reverse waiting {
    having = @having_part(step, answer, edit budget)
    answer = @join(@first_fault(step), answer, having)
    @answers[step] = answer
  }

  answer
}

fn Families.known_answer(edit self, operation: Operation) -> Family? {
  match operation {
    :either(a, b) => {
      if a == never_occurs or b == always_occurs or a == b { return b }
      if b == never_occurs or a == always_occurs { return a }
    }
    :both(a, b, max_size) => {
      if a == never_occurs or b == never_occurs { return never_occurs }
      if a == always_occurs and b == always_occurs { return always_occurs }
      if max_size == 0 {
        @has_dropped = true
        return never_occurs
      }
    }
    :without(a, b) => {
      if a == never_occurs or b == always_occurs or a == b { return never_occurs }
      if b == never_occurs or a == always_occurs { return a }
    }
  }

  @answers.get(operation)
}

// Returns the operation that gives the combinations of this one that lack its first fault.
fn Families.lacking_part(self, operation: Operation) -> Operation {
  fault = @first_fault(operation)
  match operation {
    :either(a, b) => :either(@lacking(a, fault), @lacking(b, fault))
    :both(a, b, max_size) => :both(@lacking(a, fault), @lacking(b, fault), max_size)
    :without(a, b) => :without(@lacking(a, fault), @lacking(b, fault))
  }
}

// Returns the rest of each of the operation's combinations that has its first fault. `lacking` is
// the family of those that don't.
fn Families.having_part(
  edit self,
  operation: Operation,
  lacking: Family,
  edit budget: Budget,
) -> Family {
  fault = @first_fault(operation)
  match operation {
    :either(a, b) => {
      rest = @apply(:either(@having(a, fault), @having(b, fault)), edit budget)
      @apply(:without(rest, lacking), edit budget)
    }
    :both(a, b, max_size) => {
      a_rest = @having(a, fault)
      b_rest = @having(b, fault)
      room = max_size - 1
      from_both = @apply(:both(a_rest, b_rest, room), edit budget)
      from_a = @apply(:both(a_rest, @lacking(b, fault), room), edit budget)
      from_b = @apply(:both(@lacking(a, fault), b_rest, room), edit budget)
      from_one = @apply(:either(from_a, from_b), edit budget)
      rest = @apply(:either(from_both, from_one), edit budget)
      @apply(:without(rest, lacking), edit budget)
    }
    :without(a, b) => {
      rest = @apply(:without(@having(a, fault), @having(b, fault)), edit budget)
      @apply(:without(rest, @lacking(b, fault)), edit budget)
    }
  }
}

fn Operation.operands(self) -> (Family, Family) {
  match self {
    :either(a, b) | :both(a, b, _) | :without(a, b) => (a, b)
  }
}

fn Families.first_fault(self, operation: Operation) -> EventId {
  (a, b) = operation.operands()
  min(@nodes[a].fault, @nodes[b].fault)
}

fn Families.lacking(self, family: Family, fault: EventId) -> Family {
  if @nodes[family].fault == fault { @nodes[family].lacking } else { family }
}

fn Families.having(self, family: Family, fault: EventId) -> Family {
  if @nodes[family].fault == fault { @nodes[family].having } else { never_occurs }
}

// Equal families get the same node, so that an answer for one is found again for the other.
fn Families.join(edit self, fault: EventId, lacking: Family, having: Family) -> Family {
  if having == never_occurs { return lacking }

  node = Node { fault, lacking, having }
  if @by_node.get(node) is some(family) { return family }

  added = @nodes.size
  @nodes.push(node)
  @by_node[node] = added
  added
}

pub fn Families.list(self, family: Family, edit budget: Budget) -> List<Combination> {
  var found = List<Combination>()
  @list_after([], family, edit found, edit budget)
  found
}

// Adds each of the family's combinations to `found`, with `prefix` in front of it.
fn Families.list_after(
  self,
  prefix: [EventId],
  family: Family,
  edit found: List<Combination>,
  edit budget: Budget,
) {
  budget.spend(prefix.size)
  if family == always_occurs {
    found.push(copy prefix)
    return
  }

  var rest = family
  while rest != never_occurs {
    node = @nodes[rest]
    @list_after(prefix + [node.fault], node.having, edit found, edit budget)
    rest = node.lacking
  }
}
