// Finds the errors in a common definition that the mix's copy of it doesn't have.
import ./adm { Definition }
import ./problem { Problem, has_error }

// What an error has in common with the same one in another copy of its definition.
data Fault { blocks_begun: Int, wording: Text }

fn Fault.of(error: Problem, owner: Definition) -> Fault {
  place = (error.at.line, error.at.column)
  Fault {
    blocks_begun: owner.blocks.partition_point(block => (block.at.line, block.at.column) <= place),
    wording: error.message.cut_text(" defined on line ").0,  // Each copy has its own lines.
  }
}

fn errors_in(definition: Definition) -> List<Problem> {
  definition.problems.filter(problem => problem.severity is :error)
}

// Each of the errors in `own` answers for one of those in `common`.
pub fn errors_only_in(common: Definition, own: Definition) -> List<Problem> {
  claim if has_error(common.problems) { has_error(result) or has_error(own.problems) }

  var shared = Map<Fault, Int>(), found = List<Problem>()
  for error in errors_in(own) {
    invariant shared.is_empty() or has_error(own.problems)

    shared.increment(Fault.of(error, own))
  }

  for error in errors_in(common) {
    if edit shared.get(Fault.of(error, common)) is some(left) and left > 0 {
      left -= 1
    } else {
      found.push(error)
    }
  }

  found
}
