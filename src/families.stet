// Families of fault combinations, kept in a zero-suppressed decision diagram. Families share their
// common parts, so the billion ways to fail three channels of a thousand faults take 3,000 nodes.
//
// No family has a combination that contains another.
part families_proof

import ./budget { Budget }
import ./tree { EventId, is_among }

// The ids of some faults, in rising order.
pub type Combination = List<EventId>

// A rising list has no fault twice, so a combination's size is its number of faults.
pub spec fn is_combination(faults: [EventId]) -> Bool { faults.size >= 1 and is_rising(faults) }

spec fn is_rising(faults: [EventId]) -> Bool {
  every later in 0..faults.size {
    every earlier in 0..later { faults[earlier] < faults[later] }
  }
}

// Some faults that have occurred, for claims to speak of. No code can read a scenario, so what's
// proved of a result for the scenario that was passed in is true of it for every scenario.
pub type Scenario = ProofOnly<List<EventId>>

pub fn any_scenario() -> Scenario { proof_only([]) }

// A family is known by the position of its node.
pub type Family = Size

pub const never_occurs: Family = 0   // It has no combinations.
pub const always_occurs: Family = 1  // It has just the empty combination.

// `fault` is the lowest one in the family. `lacking` has the combinations that lack it, and
// `having` has the rest of each combination that has it.
data Node { fault: EventId, lacking: Family, having: Family }

type Operation =
  | either(Family, Family)      // The smallest combinations that are in one or the other.
  | both(Family, Family, Size)  // The smallest unions of one from each, of at most this size.
  | without(Family, Family)     // Those of the first that contain none of the second.

pub type Families {
  nodes: List<Node>,
  by_node: Map<Node, Family>,
  answers: Map<Operation, Family>,

  // Whether a combination has been left out for its size.
  pub readonly has_dropped: Bool,

  pub readonly scenario: Scenario,
  matches: ProofOnly<List<Matches>>,
}
  claim @nodes.size >= 2 and @matches.size == @nodes.size and @nodes[0].fault == @nodes[1].fault
  claim @matches[0] == Matches { count: 0, largest: -1 }
  claim @matches[1] == Matches { count: 1, largest: 0 }
  claim every family in 2..@nodes.size { is_sound(@nodes, @matches, @scenario, family) }
  claim every node, family in @by_node { 2 <= family < @nodes.size and @nodes[family] == node }
  claim every operation, answer in @answers {
    is_answer(@nodes, @matches, @scenario, @has_dropped, operation, answer)
  }

// Whether a family came from these Families.
pub spec fn Families.has(self, family: Family) -> Bool { family < @nodes.size }

pub spec fn Families.fault_limit(self) -> Int { @nodes[0].fault }

// Counts the family's combinations that are among the scenario's faults.
pub spec fn Families.match_count(self, family: Family) -> Int {
  if family < @matches.size { @matches[family].count } else { 0 }
}

// The size of the largest of those, or -1.
pub spec fn Families.largest_match(self, family: Family) -> Int {
  if family < @matches.size { @matches[family].largest } else { -1 }
}

// Whether every earlier family still means what it did.
pub spec fn Families.extends(self, earlier: Families) -> Bool {
  earlier.nodes.is_prefix_of(@nodes)
    and earlier.matches.is_prefix_of(@matches)
    and @scenario == earlier.scenario
    and (@has_dropped or not earlier.has_dropped)
}

// Every fault's id has to be less than `fault_limit`. Faults are numbered among the gates, so for
// a tree that's its number of events.
pub fn Families.new(fault_limit: Size, scenario: Scenario = any_scenario()) -> Families {
  claim result.scenario == scenario and result.fault_limit() == fault_limit

  // The two constant families sort after every fault, and have nothing to split on.
  constants = [never_occurs, always_occurs].map(family => {
    Node { fault: fault_limit, lacking: family, having: never_occurs }
  })

  Families {
    nodes: constants,
    by_node: Map(),
    answers: Map(),
    has_dropped: false,
    scenario,
    matches: proof_only([Matches { count: 0, largest: -1 }, Matches { count: 1, largest: 0 }]),
  }
}

// Returns the family whose only combination is this one fault.
pub fn Families.single(edit self, fault: EventId) -> Family {
  proved require fault < @fault_limit()
  claim @extends(old self) and @has(result) and @largest_match(result) <= 1
  claim (@match_count(result) > 0) == @scenario.has(fault) and result != always_occurs

  @join(fault, never_occurs, always_occurs)
}

// The two constant families count as having a fault past all the others.
pub fn Families.lowest_fault(self, family: Family) -> EventId { @nodes[family].fault }

pub fn Families.either(edit self, a: Family, b: Family, edit budget: Budget) -> Family {
  proved require @has(a) and @has(b)
  claim @extends(old self)
  claim if succeeds {
    @has(result)
      and (@match_count(result) > 0) == (@match_count(a) > 0 or @match_count(b) > 0)
      and @largest_match(result) <= max(@largest_match(a), @largest_match(b))
  }

  claim if succeeds and result == always_occurs { a == always_occurs or b == always_occurs }

  @apply(:either(a, b), edit budget)
}

pub fn Families.both(
  edit self,
  a: Family,
  b: Family,
  max_size: Size,
  edit budget: Budget,
) -> Family {
  proved require @has(a) and @has(b)
  claim @extends(old self)
  claim if succeeds { @has(result) and @largest_match(result) <= max_size }
  claim if succeeds and result == always_occurs { a == always_occurs and b == always_occurs }
  claim if succeeds and @match_count(result) > 0 { @match_count(a) > 0 and @match_count(b) > 0 }
  claim if succeeds and @match_count(a) > 0 and @match_count(b) > 0 {
    @match_count(result) > 0 or (@has_dropped and @scenario.size > max_size)
  }

  @apply(:both(a, b, max_size), edit budget)
}

// A chain of `lacking` links is as long as the tree is wide, so this follows it with a loop. It
// only recurses through `having` links, of which there are no more than a combination has faults.
fn Families.apply(edit self, operation: Operation, edit budget: Budget) -> Family {
  proved require has_operands(@nodes, operation)
  claim @extends(old self)
  claim if succeeds { @solves(operation, result) }

  var waiting = List<Operation>(), next = operation, answer = never_occurs
  loop {
    invariant (waiting.first() else next) == operation
    invariant every at, step in waiting {
      needs_splitting(step)
        and has_operands(old @nodes, step)
        and lacking_half(old @nodes, step) == (waiting.get(at + 1) else next)
    }

    budget.spend(1)
    if @known_answer(next) is some(known) {
      answer = known
      break
    }

    waiting.push(next)
    next = @lacking_part(next)
  }

  for at, step in reverse waiting {
    invariant @extends(old self) and @solves(waiting.get(at) else next, answer)

    answer = match step {
      :either(a, b) => @finish_either(a, b, answer, edit budget)
      :both(a, b, max_size) => @finish_both(a, b, max_size, answer, edit budget)
      :without(a, b) => @finish_without(a, b, answer, edit budget)
    }

    @answers[step] = answer
  }

  answer
}

fn Families.known_answer(edit self, operation: Operation) -> Family? {
  proved require has_operands(@nodes, operation)
  claim @extends(old self) and @nodes == old @nodes
  claim if result is some(answer) { @solves(operation, answer) } else { needs_splitting(operation) }

  match operation {
    :either(a, b) => {
      if a == never_occurs or b == always_occurs or a == b { return b }
      if b == never_occurs or a == always_occurs { return a }
    }
    :both(a, b, max_size) => {
      if a == never_occurs or b == never_occurs { return never_occurs }
      if a == always_occurs and b == always_occurs { return always_occurs }
      if max_size == 0 {
        @has_dropped = true
        return never_occurs
      }
    }
    :without(a, b) => {
      if a == never_occurs or b == always_occurs or a == b { return never_occurs }
      if b == never_occurs or a == always_occurs { return a }
    }
  }

  @answers.get(operation)
}

// Returns the operation that gives the combinations of this one that lack its first fault.
fn Families.lacking_part(self, operation: Operation) -> Operation {
  proved require has_operands(@nodes, operation) and needs_splitting(operation)
  claim result == lacking_half(@nodes, operation) and has_operands(@nodes, result)

  match operation {
    :either(a, b) => :either(@lacking(a, b), @lacking(b, a))
    :both(a, b, max_size) => :both(@lacking(a, b), @lacking(b, a), max_size)
    :without(a, b) => :without(@lacking(a, b), @lacking(b, a))
  }
}

// Each of these three returns an operation's answer, given the answer to its lacking part.
fn Families.finish_either(
  edit self,
  a: Family,
  b: Family,
  lacking: Family,
  edit budget: Budget,
) -> Family {
  proved require @is_ready(:either(a, b), lacking)
  claim @extends(old self)
  claim if succeeds { @solves(:either(a, b), result) }

  proof always_fewer_later(@scenario)
  fault = @first_fault(a, b)
  rest = @apply(:either(@having(a, b), @having(b, a)), edit budget)
  having = @apply(:without(rest, lacking), edit budget)
  @join(fault, lacking, having)
}

fn Families.finish_both(
  edit self,
  a: Family,
  b: Family,
  max_size: Size,
  lacking: Family,
  edit budget: Budget,
) -> Family {
  proved require @is_ready(:both(a, b, max_size), lacking)
  claim @extends(old self)
  claim if succeeds { @solves(:both(a, b, max_size), result) }

  proof always_fewer_later(@scenario)
  fault = @first_fault(a, b)
  rest = @rest_of_both(a, b, max_size - 1, edit budget)
  having = @apply(:without(rest, lacking), edit budget)
  @join(fault, lacking, having)
}

// Returns the rest of each union that has the first fault, whichever side that comes from.
fn Families.rest_of_both(
  edit self,
  a: Family,
  b: Family,
  room: Size,
  edit budget: Budget,
) -> Family {
  proved require @has(a) and @has(b) and a >= 1 and b >= 1 and a + b > 2
  spec fault = old min(@nodes[a].fault, @nodes[b].fault)
  claim @extends(old self)
  claim if succeeds {
    @has(result) and @nodes[result].fault > fault and @largest_match(result) <= room
  }

  claim if succeeds and @scenario.has(fault) and @match_count(result) > 0 {
    @match_count(a) > 0 and @match_count(b) > 0
  }

  claim if succeeds and @match_count(a) > 0 and @match_count(b) > 0 and @match_count(result) == 0 {
    (@match_count((old self).lacking(a, b)) > 0 and @match_count((old self).lacking(b, a)) > 0)
      or (@has_dropped and faults_from(@scenario, fault) > room + 1)
  }

  proof always_fewer_later(@scenario)
  (a_lacking, a_having) = (@lacking(a, b), @having(a, b))
  (b_lacking, b_having) = (@lacking(b, a), @having(b, a))
  from_both = @apply(:both(a_having, b_having, room), edit budget)
  from_a = @apply(:both(a_having, b_lacking, room), edit budget)
  from_b = @apply(:both(a_lacking, b_having, room), edit budget)
  from_one = @apply(:either(from_a, from_b), edit budget)
  @apply(:either(from_both, from_one), edit budget)
}

fn Families.finish_without(
  edit self,
  a: Family,
  b: Family,
  lacking: Family,
  edit budget: Budget,
) -> Family {
  proved require @is_ready(:without(a, b), lacking)
  claim @extends(old self)
  claim if succeeds { @solves(:without(a, b), result) }

  proof always_fewer_later(@scenario)
  fault = @first_fault(a, b)
  (a_having, b_having, b_lacking) = (@having(a, b), @having(b, a), @lacking(b, a))
  spec a_lacking = @lacking(a, b)
  spec has_fault = @scenario.has(fault)
  spec available = faults_from(@scenario, fault)
  prove @matches[a] == joined(has_fault, @matches[a_lacking], @matches[a_having])
  prove @matches[b] == joined(has_fault, @matches[b_lacking], @matches[b_having])
  prove if @largest_match(lacking) >= available { not has_fault and @match_count(b_lacking) == 0 }

  rest = @apply(:without(a_having, b_having), edit budget)
  having = @apply(:without(rest, b_lacking), edit budget)
  prove if has_fault and @largest_match(having) + 1 >= available { @match_count(b) == 0 }
  prove joined(has_fault, @matches[lacking], @matches[having]).largest <= @largest_match(a)
  @join(fault, lacking, having)
}

fn Families.first_fault(self, a: Family, b: Family) -> EventId {
  min(@nodes[a].fault, @nodes[b].fault)
}

// These two split a family on the first fault that's in it or in the other operand.
fn Families.lacking(self, family: Family, other: Family) -> Family {
  if @nodes[family].fault <= @nodes[other].fault { @nodes[family].lacking } else { family }
}

fn Families.having(self, family: Family, other: Family) -> Family {
  if @nodes[family].fault <= @nodes[other].fault { @nodes[family].having } else { never_occurs }
}

// Equal families get the same node, so that an answer for one is found again for the other.
fn Families.join(edit self, fault: EventId, lacking: Family, having: Family) -> Family {
  proved require @has(lacking) and @has(having)
  proved require fault < @nodes[lacking].fault and fault < @nodes[having].fault
  proved require lacking != always_occurs or having == never_occurs
  proved require is_minimal(
    joined(@scenario.has(fault), @matches[lacking], @matches[having]),
    faults_from(@scenario, fault),
  )
  claim @extends(old self) and @has(result) and @nodes[result].fault >= fault
  claim @matches[result] == joined(@scenario.has(fault), @matches[lacking], @matches[having])
  claim if result == always_occurs { lacking == always_occurs }

  if having == never_occurs { return lacking }

  node = Node { fault, lacking, having }
  if @by_node.get(node) is some(family) { return family }

  added = @nodes.size
  @nodes.push(node)
  @matches =
    proof_only(@matches + [joined(@scenario.has(fault), @matches[lacking], @matches[having])])
  @by_node[node] = added
  added
}

pub fn Families.list(self, family: Family, edit budget: Budget) -> List<Combination> {
  proved require @has(family) and family != always_occurs
  claim if succeeds {
    result.count(listed => is_among(listed, @scenario)) == @match_count(family)
  }

  claim if succeeds {
    every listed in result {
      if is_among(listed, @scenario) { listed.size <= @largest_match(family) }
    }
  }

  claim if succeeds {
    every listed in result { is_combination(listed) }
  }

  var found = List<Combination>()
  @list_after([], family, edit found, edit budget)
  found
}

// A combination that has all of the scenario's faults contains no other of its family.
pub proof fn full_match_is_alone(families: Families, family: Family) {
  require families.has(family)
  claim if families.largest_match(family) >= families.scenario.size {
    families.match_count(family) == 1
  }
}

// Adds each of the family's combinations to `found`, with `prefix` in front of it.
fn Families.list_after(
  self,
  prefix: [EventId],
  family: Family,
  edit found: List<Combination>,
  edit budget: Budget,
) {
  proved require @has(family) and (family != always_occurs or prefix.size >= 1)
  proved require is_rising(prefix) and every fault in prefix { fault < @nodes[family].fault }
  proved require every listed in found { is_combination(listed) }
  claim every listed in found { is_combination(listed) }
  claim (old found).is_prefix_of(found)
  claim if succeeds {
    found.count(listed => is_among(listed, @scenario))
      == (old found).count(listed => is_among(listed, @scenario))
        + if is_among(prefix, @scenario) { @match_count(family) } else { 0 }
  }

  claim every at in (old found).size..found.size {
    if is_among(found[at], @scenario) {
      is_among(prefix, @scenario)
        and @match_count(family) > 0
        and found[at].size <= prefix.size + @largest_match(family)
    }
  }

  budget.spend(prefix.size)
  if family == always_occurs {
    found.push(copy prefix)
    return
  }

  var rest = family
  while rest != never_occurs {
    invariant @has(rest) and rest != always_occurs and (old found).is_prefix_of(found)
    invariant @nodes[rest].fault >= @nodes[family].fault
    invariant @largest_match(rest) <= @largest_match(family)
    invariant found.count(listed => is_among(listed, @scenario))
      == (old found).count(listed => is_among(listed, @scenario))
        + if is_among(prefix, @scenario) { @match_count(family) - @match_count(rest) } else { 0 }
    invariant every at in (old found).size..found.size {
      if is_among(found[at], @scenario) {
        is_among(prefix, @scenario)
          and @match_count(family) > 0
          and found[at].size <= prefix.size + @largest_match(family)
      }
    }

    node = @nodes[rest]
    @list_after(prefix + [node.fault], node.having, edit found, edit budget)
    rest = node.lacking
  }
}
