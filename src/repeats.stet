// Decides what comes of an ID that's defined more than once.
//
// That's an error, unless the mix repeats a common definition without changing its meaning. Only
// the mix's copy is then checked further, or the problems that the two share would be reported
// twice. But the copies may only seem the same because something in the common one wasn't read. So
// all of its unknown names are reported, and each error in reading it that the mix's copy doesn't
// have.
import ./adm { Definition }
import ./problem { Problem, has_all, has_error }

// What a later definition of an ID is, when it's compared with the first.
pub type Repeat =
  | different                   // It gives the ID a second meaning.
  | duplicate                   // It means the same, and is in the same file.
  | common_copy(List<Problem>)  // The mix repeats it, so just these of its problems are reported.

// The mix's definitions have to come before the common ones.
pub fn Repeat.of(first: Definition, later: Definition) -> Repeat {
  claim (result is :different) == not first.is_like(later)
  claim if result is :common_copy(reported) {
    later.at.source is :common
      and has_all(reported, later.unknown_names)
      and if has_error(later.problems) { has_error(reported) or has_error(first.problems) }
  }

  if not first.means_the_same_as(later) { return :different }
  if first.at.source is :common or later.at.source is not :common { return :duplicate }
  :common_copy(later.unknown_names + errors_only_in(later, first))
}

// What's wrong with having both definitions. If the files disagree, the mix's is the one to mend.
// `copy_line` is the line of any common copy that came before this one.
pub fn Repeat.conflicts(
  self,
  first: Definition,
  later: Definition,
  copy_line: Int?,
) -> List<Problem> {
  claim if self is :different { has_error(result) }

  id = first.key.id
  place = "on line {later.at.line} of the common definitions"
  match self {
    :different if first.at.source == later.at.source => [
      later.at.error("{id} is differently defined on line {first.at.line}"),
    ]
    :different => [first.at.error("{id} is differently defined {place}")]
    :duplicate => [later.at.already_defined(id, first.at.line)]
    :common_copy(_) => {
      var found = List<Problem>()
      if first.name != later.name {
        found.push(first.at.warning("{id} is named \"{later.name}\" {place}"))
      }

      if copy_line is some(line) { found.push(later.at.already_defined(id, line)) }
      found
    }
  }
}

// What an error has in common with the same one in another copy of its definition. Each copy has
// its own lines, so a block that's defined again goes by its ID, and not by a message that names a
// line.
data Fault { blocks_begun: Int, subject: Subject }
type Subject = redefined(Text) | message(Text)

fn Fault.of(error: Problem, owner: Definition) -> Fault {
  place = (error.at.line, error.at.column)
  Fault {
    blocks_begun: owner.blocks.partition_point(block => (block.at.line, block.at.column) <= place),
    subject: if error.redefined_id is some(id) { :redefined(id) } else { :message(error.message) },
  }
}

fn errors_in(definition: Definition) -> List<Problem> {
  definition.problems.filter(problem => problem.severity is :error)
}

// Each of the errors in `own` answers for one of those in `common`.
fn errors_only_in(common: Definition, own: Definition) -> List<Problem> {
  claim if has_error(common.problems) { has_error(result) or has_error(own.problems) }

  var shared = Map<Fault, Int>(), found = List<Problem>()
  for error in errors_in(own) {
    invariant shared.is_empty() or has_error(own.problems)

    shared.increment(Fault.of(error, own))
  }

  for error in errors_in(common) {
    if edit shared.get(Fault.of(error, common)) is some(left) and left > 0 {
      left -= 1
    } else {
      found.push(error)
    }
  }

  found
}
