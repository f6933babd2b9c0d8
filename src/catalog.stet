// All the definitions that a mix can refer to, found by their IDs.
import graph
import ./adm { Definition, Key, Kind }
import ./problem { Problem }

// If an ID is defined twice in different ways, neither is preferred.
data Entry { first: Size, is_ambiguous: Bool = false }

pub type Catalog {
  pub readonly definitions: List<Definition> = [],
  pub readonly conflicts: List<Problem> = [],
  entries: Map<Key, Entry> = Map(),
  referrers_by_key: Map<(Key, Kind), Set<Key>> = Map(),
}

// Holds the mix's definitions and the common ones that it uses, which are then treated alike. The
// other common ones are left out, so that they can't add to the report.
pub fn Catalog.new(take mix: List<Definition>, take common: List<Definition>) -> Catalog {
  used = keys_in_use(mix, common)
  var catalog = Catalog {}
  for definition in take mix { catalog.add(definition) }
  for definition in take common {
    if used.has(definition.key) { catalog.add(definition) }
  }

  catalog
}

fn keys_in_use(mix: [Definition], common: [Definition]) -> Set<Key> {
  var needs = Map<Key, List<Key>>()
  for definition in common {
    needs.get_or_insert(definition.key, []).append(definition.references.map(link => link.target))

    // A track format needs its stream even if only the stream names the other.
    if definition.key.kind is :stream {
      for format in definition.targets(:track_format) {
        needs.get_or_insert(format, []).push(definition.key)
      }
    }
  }

  named = mix.flat_map(definition => definition.references.map(link => link.target))
  graph.reachable(mix.map(definition => definition.key) + named, key => needs.get(key) else [])
}

fn Catalog.add(edit self, take definition: Definition) {
  if edit @entries.get(definition.key) is some(entry) {
    first = @definitions[entry.first]
    agrees = first.means_the_same_as(definition)
    if not agrees { entry.is_ambiguous = true }
    if conflict(first, definition, agrees) is some(problem) { @conflicts.push(problem) }

    // Checking a faithful copy as well would report each of its problems twice.
    if agrees and first.at.source != definition.at.source { return }
  } else {
    @entries[definition.key] = Entry { first: @definitions.size }
  }

  for link in definition.references {
    if not link.is_complement {
      @referrers_by_key.get_or_insert((link.target, definition.key.kind), Set()).add(definition.key)
    }
  }

  @definitions.push(definition)
}

// A mix may repeat a common definition. Its own comes first, and is the one to mend.
fn conflict(first: Definition, second: Definition, agrees: Bool) -> Problem? {
  id = first.key.id
  if first.at.source == second.at.source {
    how = if agrees { "already" } else { "differently" }
    return second.at.error("{id} is {how} defined on line {first.at.line}")
  }

  place = "on line {second.at.line} of the common definitions"
  if not agrees { return first.at.error("{id} is differently defined {place}") }
  if first.name != second.name {
    return first.at.warning("{id} is named \"{second.name}\" {place}")
  }

  none
}

pub fn Catalog.defines(self, key: Key) -> Bool { @entries.has(key) }

// Returns none if the ID isn't defined, or is ambiguous.
pub fn Catalog.get(self, key: Key) -> read Definition? {
  from self

  entry = try @entries.get(key)
  if entry.is_ambiguous { none } else { @definitions[entry.first] }
}

// The definitions of one kind that refer to `key`, each once.
pub fn Catalog.referrers(self, key: Key, kind: Kind) -> List<Key> {
  @referrers_by_key.get((key, kind))?.keys() else []
}
