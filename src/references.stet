// Checks that every reference leads somewhere.
import ./adm { Definition, Key, Kind, Reference }
import ./catalog { Catalog, is_defined }
import ./problem { Problem, has_error_at }
import ./track_table { TrackTable }

fn missing_reference(catalog: Catalog, owner: Key, link: Reference) -> Problem {
  claim result.at == link.at and result.severity is :error

  Key { kind, id } = link.target
  if id.is_empty() {
    return link.at.error("{owner.id} has an empty reference to an {kind.element}")
  }

  actual = Kind.all.first_where(other => catalog.defines(Key { kind: other, id }))
  why = if actual is some(other) { "but that's an {other.element}" } else { "which isn't defined" }
  link.at.error("{owner.id} refers to {kind.element} {id}, {why}")
}

fn missing_from(catalog: Catalog, owner: Key, links: [Reference]) -> List<Problem> {
  links
    .filter(link => not catalog.defines(link.target))
    .map(link => missing_reference(catalog, owner, link))
}

pub spec fn reports_missing(problems: [Problem], all: [Definition]) -> Bool {
  every owner in all {
    every link in owner.references {
      is_defined(all, link.target) or has_error_at(problems, link.at)
    }
  }
}

pub fn missing(catalog: Catalog, table: TrackTable? = none) -> List<Problem> {
  // Each reference that leads nowhere has an error at its own place, and no other does.
  claim reports_missing(result, catalog.definitions)
  claim every problem in result {
    any owner in catalog.definitions {
      any link in owner.references {
        problem.at == link.at and not is_defined(catalog.definitions, link.target)
      }
    }
  }

  found = catalog.definitions.flat_map(owner => missing_from(catalog, owner.key, owner.references))
  given = table else return found

  // A row's reference is in each copy of its UID, or in none if it only repeats another.
  var distinct = Set.of(found)
  for track, rows in given.rows {
    distinct.extend(rows.flat_map(row => missing_from(catalog, track, row.references)))
  }

  distinct.keys()
}

pub fn lacks_common_definitions(catalog: Catalog) -> Bool {
  catalog.definitions.any(owner => {
    owner.references.any(link => link.target.is_common() and not catalog.defines(link.target))
  })
}
