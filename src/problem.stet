// What's wrong with a mix, and where.
import ./xml

pub type Source = mix | common | tracks
pub data Location { source: Source, line: Int, column: Int }

// An error makes the mix unfit to deliver. A warning is about something that may be intended.
pub type Severity = error | warning

pub data Problem {
  at: Location,
  severity: Severity,
  message: Text,
  stands_alone: Bool = false,  // Whether it keeps its own line with --brief.
  redefined_id: Text? = none,  // The ID, if the problem is that it's already defined.
}

pub spec fn has_error(problems: [Problem]) -> Bool {
  any problem in problems { problem.severity is :error }
}

pub spec fn has_error_at(problems: [Problem], at: Location) -> Bool {
  any problem in problems { problem.at == at and problem.severity is :error }
}

pub spec fn has_lone_error_at(problems: [Problem], at: Location) -> Bool {
  any problem in problems { problem.is_lone_error_at(at) }
}

pub spec fn Problem.is_lone_error_at(self, at: Location) -> Bool {
  @at == at and @severity is :error and @stands_alone
}

pub spec fn has_all(problems: [Problem], wanted: [Problem]) -> Bool {
  every problem in wanted { problems.has(problem) }
}

pub fn Location.of(source: Source, position: xml.Position) -> Location {
  Location { source, line: position.line, column: position.column }
}

pub fn Location.error(self, take message: Text) -> Problem {
  claim result.at == self and result.severity is :error

  Problem { at: self, severity: :error, message }
}

// An error that --brief never folds, since its place is needed to mend it.
pub fn Location.lone_error(self, take message: Text) -> Problem {
  claim result.is_lone_error_at(self)

  Problem { at: self, severity: :error, message, stands_alone: true }
}

// The error for a definition or a block whose ID its own file has already used.
pub fn Location.already_defined(self, id: Str, first_line: Int) -> Problem {
  message = "{id} is already defined on line {first_line}"
  Problem { at: self, severity: :error, message, redefined_id: id }
}

pub fn Location.warning(self, take message: Text) -> Problem {
  Problem { at: self, severity: :warning, message }
}
