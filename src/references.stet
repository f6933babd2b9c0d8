// Checks that every reference leads somewhere.
import ./adm { Definition, Key, Kind, Reference }
import ./catalog { Catalog, is_defined }
import ./problem { Location, Problem, has_all, has_lone_error_at }
import ./track_table { TrackTable }

fn missing_reference(catalog: Catalog, owner: Key, link: Reference) -> Problem {
  claim result.is_lone_error_at(link.at)

  Key { kind, id } = link.target
  if id.is_empty() {
    return link.at.lone_error("{owner.id} has an empty reference to an {kind.element}")
  }

  actual = Kind.all.first_where(other => catalog.defines(Key { kind: other, id }))
  why = if actual is some(other) { "but that's an {other.element}" } else { "which isn't defined" }
  link.at.lone_error("{owner.id} refers to {kind.element} {id}, {why}")
}

fn missing_from(catalog: Catalog, owner: Definition) -> List<Problem> {
  owner.references
    .filter(link => not catalog.defines(link.target))
    .map(link => missing_reference(catalog, owner.key, link))
}

pub spec fn reports_missing(problems: [Problem], all: [Definition]) -> Bool {
  every owner in all {
    every link in owner.references {
      is_defined(all, link.target) or has_lone_error_at(problems, link.at)
    }
  }
}

pub spec fn reports_missing_in_rows(
  problems: [Problem],
  all: [Definition],
  table: TrackTable,
) -> Bool {
  every track: Key {
    every link: Reference {
      if table.has_link(track, link) {
        is_defined(all, link.target) or has_lone_error_at(problems, link.at)
      }
    }
  }
}

spec fn is_missing_in_a_definition(at: Location, all: [Definition]) -> Bool {
  any owner in all {
    any link in owner.references { link.at == at and not is_defined(all, link.target) }
  }
}

spec fn is_missing_in_a_row(at: Location, all: [Definition], table: TrackTable) -> Bool {
  any track: Key {
    any link: Reference {
      table.has_link(track, link) and link.at == at and not is_defined(all, link.target)
    }
  }
}

fn missing_from_rows(catalog: Catalog, table: TrackTable) -> List<Problem> {
  claim reports_missing_in_rows(result, catalog.definitions, table)
  claim every problem in result { is_missing_in_a_row(problem.at, catalog.definitions, table) }

  table.links()
    .filter(((_, link)) => not catalog.defines(link.target))
    .map(((track, link)) => missing_reference(catalog, track, link))
}

// Each problem of the two lists, once.
fn union(ones: [Problem], others: [Problem]) -> List<Problem> {
  claim has_all(result, ones) and has_all(result, others)
  claim every problem in result { ones.has(problem) or others.has(problem) }

  Set.of(ones + others).keys()
}

pub fn missing(catalog: Catalog, table: TrackTable?) -> List<Problem> {
  // Each reference that leads nowhere has an error at its own place, and no other does.
  claim reports_missing(result, catalog.definitions)
  claim if table is some(given) { reports_missing_in_rows(result, catalog.definitions, given) }
  claim every problem in result {
    is_missing_in_a_definition(problem.at, catalog.definitions)
      or table is some(given) and is_missing_in_a_row(problem.at, catalog.definitions, given)
  }

  found = catalog.definitions.flat_map(owner => missing_from(catalog, owner))
  prove reports_missing(found, catalog.definitions)
  prove every problem in found { is_missing_in_a_definition(problem.at, catalog.definitions) }
  given = table else return found

  // A row's reference is in each copy of its UID, or in none if it only repeats another.
  union(found, missing_from_rows(catalog, given))
}

pub fn lacks_common_definitions(catalog: Catalog) -> Bool {
  catalog.definitions.any(owner => {
    owner.references.any(link => link.target.is_common() and not catalog.defines(link.target))
  })
}
