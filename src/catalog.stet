// All the definitions that a mix can refer to, found by their IDs.
import ./adm { Definition, Key, Kind }
import ./problem { Problem }

// If an ID is defined twice in different ways, neither is preferred.
data Entry { first: Size, is_ambiguous: Bool = false }

pub type Catalog {
  pub readonly definitions: List<Definition> = [],
  pub readonly conflicts: List<Problem> = [],
  entries: Map<Key, Entry> = Map(),
  referrers_by_key: Map<Key, Set<Key>> = Map(),
}

pub fn Catalog.new(mix: [Definition]) -> Catalog {
  var catalog = Catalog {}
  for definition in mix { catalog.add(definition) }
  catalog
}

fn Catalog.add(edit self, take definition: Definition) {
  if edit @entries.get(definition.key) is some(entry) {
    first = @definitions[entry.first]
    agrees = first.means_the_same_as(definition)
    if not agrees { entry.is_ambiguous = true }
    @conflicts.push(conflict(first, definition, agrees))
  } else {
    @entries[definition.key] = Entry { first: @definitions.size }
  }

  for link in definition.references {
    if not link.is_complement {
      @referrers_by_key.get_or_insert(link.target, Set()).add(definition.key)
    }
  }

  @definitions.push(definition)
}

fn conflict(first: Definition, second: Definition, agrees: Bool) -> Problem {
  how = if agrees { "already" } else { "differently" }
  second.at.error("{second.key.id} is {how} defined on line {first.at.line}")
}

pub fn Catalog.defines(self, key: Key) -> Bool { @entries.has(key) }

// Returns none if the ID isn't defined, or is ambiguous.
pub fn Catalog.get(self, key: Key) -> read Definition? {
  from self

  entry = try @entries.get(key)
  if entry.is_ambiguous { none } else { @definitions[entry.first] }
}

// The definitions of one kind that refer to `key`, each once.
pub fn Catalog.referrers(self, key: Key, kind: Kind) -> List<Key> {
  all = @referrers_by_key.get(key) else return []
  all.keys().filter(referrer => referrer.kind == kind)
}
