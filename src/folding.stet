// Puts alike problems on one line.
import ./problem { Problem }
import ./problem_kind { ProblemKind }

// A line prints the problem whose position is `first`, and counts `others` that are like it.
pub data Line { first: Size, others: Int = 0 }

pub fn unfolded(problems: [Problem]) -> List<Line> {
  claim result.size == problems.size
  claim every at, line in result { line.first == at and line.others == 0 }

  List.filled_by(problems.size, first => Line { first })
}

// Whether the lines are in order, and each has the first of a kind and the number of the rest.
spec fn are_firsts(lines: [Line], kinds: [ProblemKind]) -> Bool {
  every i, line in lines {
    line.first < kinds.size
      and (every at in 0..line.first { kinds[at] != kinds[line.first] })
      and line.others + 1 == kinds.count(kind => kind == kinds[line.first])
      and every j in 0..i { lines[j].first < line.first }
  }
}

// Whether each problem has exactly one line of its kind.
spec fn has_one_line_each(lines: [Line], kinds: [ProblemKind]) -> Bool {
  (every kind in kinds {
    any line in lines { kinds.get(line.first) == kind }
  })
    and every i, line in lines {
      every j in 0..i { kinds.get(lines[j].first) != kinds.get(line.first) }
    }
}

fn lines_for(kinds: [ProblemKind]) -> List<Line> {
  claim are_firsts(result, kinds) and has_one_line_each(result, kinds)
  claim result.sum(line => 1 + line.others) == kinds.size

  var lines = List<Line>(), places = Map<ProblemKind, Size>()
  for at, kind in kinds {
    invariant every known, place in places {
      place < lines.size and lines[place].first < at and kinds[lines[place].first] == known
    }

    invariant every i, line in lines { line.first < at and places.get(kinds[line.first]) == i }
    invariant every done in kinds[..at] { places.has(done) }
    invariant are_firsts(lines, kinds[..at])
    invariant lines.sum(line => 1 + line.others) == at

    if places.get(kind) is some(place) {
      lines[place].others += 1
    } else {
      places[kind] = lines.size
      lines.push(Line { first: at })
    }
  }

  lines
}

pub fn folded(problems: [Problem]) -> List<Line> {
  claim every line in result { line.first < problems.size }
  claim are_firsts(result, kinds_of(problems)) and has_one_line_each(result, kinds_of(problems))

  // Whatever is taken to be alike, no problem is lost or counted twice.
  claim result.sum(line => 1 + line.others) == problems.size

  // Nor can an error hide behind a warning, or behind a problem in another file.
  claim every problem in problems {
    any line in result {
      problems[line.first].severity == problem.severity
        and problems[line.first].at.source == problem.at.source
    }
  }

  // One that stands alone is shown itself, with its own place and words.
  claim every problem in problems {
    if problem.stands_alone {
      any line in result { problems[line.first] == problem }
    }
  }

  lines_for(kinds_of(problems))
}

fn kinds_of(problems: [Problem]) -> List<ProblemKind> {
  claim result.size == problems.size
  claim every at, problem in problems {
    result[at].source == problem.at.source
      and result[at].severity == problem.severity
      and result[at].lone == if problem.stands_alone { some(problem) } else { none }
  }

  problems.map(problem => ProblemKind.of(problem))
}
