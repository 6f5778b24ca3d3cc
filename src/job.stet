// The command's whole job, from a document to its report. The claims here tie what's written to
// what was asked for.
import ./analysis { Request, analyze, has_failed_as_named }
import ./budget { OutOfWork }
import ./families { Scenario, any_scenario }
import ./meaning { is_tree_of }
import ./notation { Document }
import ./ranking
import ./report
import ./search

pub type Work = enough | ran_out

// Analyzes the document, and passes each line of its report to `print`. If the document has a
// mistake or an option is wrong, it fails before it prints anything.
pub fn run<E>(
  document: Document,
  request: Request,
  print: fn(Str) fails E,
  scenario: Scenario = any_scenario(),
) -> Work {
  // Unless the tree was too large, the combinations are written.
  claim if succeeds {
    report.write_combinations returned _
      or (analysis.lay_out failed OutOfWork(_) and result is :ran_out)
  }

  // They're from this document's tree, and a size limit that stopped them is the one chosen.
  claim before report.write_combinations(reported, _) {
    is_tree_of(document, reported.expansion.tree.events, reported.expansion.places)
      and reported.findings.covered_size <= request.max_size
      and if reported.findings.ending is :size_limit {
        reported.findings.covered_size == request.max_size
      }
  }

  // The fault that has failed in it is the one that was named, and otherwise none has.
  claim before report.write_combinations(reported, _) {
    has_failed_as_named(reported.expansion, request.failed)
  }

  // The caller is told whenever the search ran out of work.
  claim if succeeds and result is :enough {
    every search.search returned findings { findings.ending is not :work_limit }
  }

  // The same goes for the ranking.
  claim if succeeds and result is :enough {
    every ranking.rank returned ranked { ranked.whole_tree is not none }
  }

  analyzed = analyze(document, request, scenario) catch OutOfWork(_) {
    report.write_too_large(request, print)
    return :ran_out
  }

  report.write(analyzed, request, print)
  if analyzed.ran_out_of_work() { :ran_out } else { :enough }
}
