// Puts alike problems on one line.
import ./likeness { Likeness }
import ./problem { Problem }

// A line prints the problem whose position is `first`, and counts `others` that are like it.
pub data Line { first: Size, others: Int = 0 }

pub fn unfolded(problems: [Problem]) -> List<Line> {
  List.filled_by(problems.size, first => Line { first })
}

pub fn folded(problems: [Problem]) -> List<Line> {
  var lines = List<Line>(), places = Map<Likeness, Size>()
  for at, problem in problems {
    likeness = Likeness.of(problem)
    if places.get(likeness) is some(place) {
      lines[place].others += 1
    } else {
      places[likeness] = lines.size
      lines.push(Line { first: at })
    }
  }

  lines
}
