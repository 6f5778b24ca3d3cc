// Works out all that a report says, within the work that's allowed.
import ./budget { Budget }
import ./common_causes { CommonCause }
import ./expansion { Expansion }
import ./families { Scenario }
import ./meaning { is_tree_of }
import ./notation { Document }
import ./open_tree { OpenTree }
import ./outline { Outline }
import ./phrases { common_cause_text, title }
import ./ranking { Ranking }
import ./search {
  Findings, MaxSize, counts_each_fault_once, invents_nothing, is_in_order_of_size,
  knows_if_already_caused, misses_nothing, repeats_nothing,
}

// What the user asked for. With no `rank`, the report says nothing about probabilities. `failed`
// has each name that was given to --failed, since a second one is only refused after any mistake in
// the document.
pub data Request {
  max_size: MaxSize,
  max_work: Size,
  rank: ranking.Count? = none,
  failed: List<Text> = [],
}

pub data WrongOption { message: Text }

// `traced` has the common causes of each combination, or of the first ones if that work ran out.
pub type Analysis {
  pub readonly expansion: Expansion,
  pub readonly findings: Findings,
  pub readonly traced: List<List<CommonCause>>,
  pub readonly ranked: Ranking?,
  pub readonly outline: Outline,
  scenario: Scenario,
}
  // What's proved of the search is still true of what gets printed.
  claim misses_nothing(@findings, @expansion.tree, @scenario)
  claim invents_nothing(@findings, @expansion.tree, @scenario)
  claim repeats_nothing(@findings, @scenario)
  claim counts_each_fault_once(@findings) and is_in_order_of_size(@findings)
  claim knows_if_already_caused(@findings, @expansion.tree)

// Each of these has the whole work limit to itself. So what a stopped search did find is still
// explained, and ranking can't change what's found or traced, or be stopped by either.
data Allowances {
  search: Budget,  // This pays for laying out the tree too.
  tracing: Budget,
  ranking: Budget,
}

fn Allowances.new(max_work: Size) -> Allowances {
  whole = Budget { steps: max_work }
  Allowances { search: whole, tracing: whole, ranking: whole }
}

// This only fails with OutOfWork if the tree is too large to lay out. If the work runs out later,
// the result says where.
pub fn analyze(document: Document, request: Request, scenario: Scenario) -> Analysis {
  var allowances = Allowances(request.max_work)
  var (expanded, outline, widths) = lay_out(document, edit allowances.search)
  apply_failed(edit expanded, request.failed)
  if request.rank is not none { ranking.check_probabilities(expanded) }

  // This takes no work from an allowance, since expanding has paid for each gate's inputs.
  open = OpenTree(expanded.tree)
  findings = search.search(open, widths, request.max_size, edit allowances.search, scenario)
  traced = common_causes.trace(
    open,
    findings.combinations,
    cause => common_cause_text(expanded, outline, cause).size,
    edit allowances.tracing,
  )

  ranked = if request.rank is some(count) and findings.ending is not :already_caused {
    ranking.rank(expanded, open, findings.combinations, count, edit allowances.ranking)
  } else {
    none
  }

  Analysis { expansion: expanded, findings, traced, ranked, outline, scenario }
}

// Also returns each event's width: the bytes of its title and its number, which are printed
// wherever it's mentioned. Expanding pays for the first mention, and this for the outline's others.
fn lay_out(document: Document, edit budget: Budget) -> (Expansion, Outline, List<Size>) {
  claim if succeeds { is_tree_of(document, result.0.tree.events, result.0.places) }
  claim if succeeds { result.0.tree.failed is none }

  expanded = expansion.expand(document, edit budget)
  outline = Outline(expanded.tree)
  widths: List<Size> = List.filled_by(expanded.labels.size, event => {
    title(expanded.labels[event]).size + outline.number(event).size
  })

  for entry in outline.entries {
    if entry.is_repeat { budget.spend_on_text(widths[entry.event]) }
  }

  (expanded, outline, widths)
}

pub spec fn has_failed_as_named(expanded: Expansion, names: [Text]) -> Bool {
  fault = expanded.tree.failed else return names.is_empty()
  names.size == 1 and expanded.is_fault_named(fault, names[0])
}

fn apply_failed(edit expanded: Expansion, names: [Text]) {
  if names.size > 1 {
    fail WrongOption { message: "--failed can only be given once" }
  }

  name = names.first() else return
  if not expanded.mark_failed(name) {
    fail WrongOption {
      message: "--failed needs the full name of a fault in the tree, and `{name}` isn't one",
    }
  }
}

pub fn Analysis.ran_out_of_work(self) -> Bool {
  @findings.ending is :work_limit or not @is_fully_traced() or @is_ranking_cut_short()
}

pub fn Analysis.is_fully_traced(self) -> Bool { @traced.size == @findings.combinations.size }

fn Analysis.is_ranking_cut_short(self) -> Bool {
  @ranked is some(ranked) and ranked.whole_tree is none
}
