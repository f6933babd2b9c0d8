// Finds objects and packs that contain themselves.
import graph
import ./adm { Key, Reference }
import ./catalog { Catalog }
import ./problem { Problem }

pub data Nesting {
  circular: Set<Key> = Set(),

  // Every object and pack, each after all that contain it, unless they're on one circle.
  outermost_first: List<Key> = [],
  problems: List<Problem> = [],
}

// For each object and pack, its references to the others that it contains.
fn nested_links(catalog: Catalog) -> Map<Key, List<Reference>> {
  var links = Map<Key, List<Reference>>()
  for owner in catalog.definitions {
    if owner.key.kind is not :object | :pack { continue }
    links.get_or_insert(owner.key, []).append(owner.references.filter(link => {
      link.target.kind == owner.key.kind and not link.is_complement and catalog.defines(link.target)
    }))
  }

  links
}

// One error for a group whose members all contain each other. It shows the shortest circle through
// the first of them, and is placed at the reference that closes that circle.
fn circle_error(group: [Key], links: Map<Key, List<Reference>>) -> Problem {
  numbers = Map.of_pairs(List.filled_by(group.size, number => (group[number], number)))
  inside = graph.Graph.of(group, (edges, key) => {
    edges.add_all(links[key].filter_map(link => numbers.get(link.target)))
  })

  circle = inside.shortest_path(0, number => number == 0) else panic("the group is circular")
  closing = links[group[circle[circle.size - 2]]].first_where(link => link.target == group[0])
    else panic("the circle is made of links")

  var message = "circular nesting: {circle.map(number => group[number].id).join(" -> ")}"
  shown = Set.of(circle)
  others = group.filter(key => not shown.has(numbers[key])).map(key => key.id)
  if not others.is_empty() {
    message.add(", with more circles through {others.join(", ")}")
  }

  closing.at.error(message)
}

pub fn Nesting.new(catalog: Catalog) -> Nesting {
  links = nested_links(catalog)
  var edges = List<(Key, Key)>()
  for key, inner in links { edges.append(inner.map(link => (key, link.target))) }

  var nesting = Nesting {}
  for _, group in reverse graph.strongly_connected_components(links.keys(), edges) {
    nesting.outermost_first.extend(group)
    if group.size > 1 or links[group[0]].any(link => link.target == group[0]) {
      nesting.circular.extend(group)
      nesting.problems.push(circle_error(group.sorted_by(key => key.id[..]), links))
    }
  }

  nesting
}
