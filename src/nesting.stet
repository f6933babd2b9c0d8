// Finds objects and packs that contain themselves.
import graph
import ./adm { Definition, Key, Reference }
import ./catalog { Catalog, is_defined, is_referrer }
import ./problem { Location, Problem, has_lone_error_at }

// A group whose members all contain each other. `circle` is the shortest way from the first of them
// back to itself, and `at` is the reference that closes it.
pub data Tangle { members: List<Key>, circle: List<Key>, at: Location }

pub data Nesting {
  circular: Set<Key> = Set(),

  // Every object and pack, each after all that contain it, unless they're on one circle.
  outermost_first: List<Key> = [],
  tangles: List<Tangle> = [],
}

// For each object and pack, its references to the others that it contains.
type Links = Map<Key, List<Reference>>

// Whether each object or pack contains the next, and the last is the first again.
pub spec fn is_circle(all: [Definition], path: [Key]) -> Bool {
  path.size >= 2 and path[0] == path[path.size - 1] and every i in 1..path.size {
    path[i].kind is :object | :pack
      and path[i].kind == path[i - 1].kind
      and is_referrer(all, path[i - 1], path[i])
  }
}

spec fn is_written_in(all: [Definition], owner: Key, target: Key, at: Location) -> Bool {
  any definition in all {
    definition.key == owner and any link in definition.references {
      link.target == target and link.at == at and not link.is_complement
    }
  }
}

pub spec fn Tangle.is_real(self, all: [Definition]) -> Bool {
  is_circle(all, @circle) and is_written_in(all, @circle[@circle.size - 2], @circle[0], @at)
}

// Every circle lies within a tangle, and every tangle has a real one.
pub spec fn is_nesting_of(nesting: Nesting, all: [Definition]) -> Bool {
  (every path: List<Key> {
    if is_circle(all, path) {
      any tangle in nesting.tangles {
        every key in path { tangle.members.has(key) and nesting.circular.has(key) }
      }
    }
  })
    and (every tangle in nesting.tangles { tangle.is_real(all) })
    and (nesting.circular.is_empty() or not nesting.tangles.is_empty())
    and every owner in all {
      if owner.key.kind is :object | :pack { nesting.outermost_first.has(owner.key) }
    }
}

// For each circle there's an error, at a reference that closes a circle in the same tangle.
pub spec fn reports_circles(problems: [Problem], nesting: Nesting, all: [Definition]) -> Bool {
  is_nesting_of(nesting, all)
    and every tangle in nesting.tangles { has_lone_error_at(problems, tangle.at) }
}

spec fn is_linked(links: Links, outer: Key, inner: Key) -> Bool {
  links.get(outer) is some(list) and any link in list { link.target == inner }
}

spec fn has_links_of(links: Links, owner: Definition, all: [Definition]) -> Bool {
  if owner.key.kind is :object | :pack {
    links.has(owner.key) and every link in owner.references {
      if link.target.kind == owner.key.kind
          and not link.is_complement
          and is_defined(all, link.target) {
        is_linked(links, owner.key, link.target)
      }
    }
  }
}

spec fn are_real(links: Links, all: [Definition]) -> Bool {
  every key, list in links {
    every link in list {
      key.kind is :object | :pack
        and link.target.kind == key.kind
        and is_written_in(all, key, link.target, link.at)
    }
  }
}

fn nested_links(catalog: Catalog) -> Links {
  claim every owner in catalog.definitions { has_links_of(result, owner, catalog.definitions) }
  claim are_real(result, catalog.definitions)

  var links = Links()
  for at, owner in catalog.definitions {
    invariant every done in catalog.definitions[..at] {
      has_links_of(links, done, catalog.definitions)
    }

    invariant are_real(links, catalog.definitions)

    if owner.key.kind is not :object | :pack { continue }
    links.get_or_insert(owner.key, []).append(owner.references.filter(link => {
      link.target.kind == owner.key.kind and not link.is_complement and catalog.defines(link.target)
    }))
  }

  links
}

spec fn is_ranking(ranks: Map<Key, Size>, groups: [List<Key>], links: Links) -> Bool {
  (every key, rank in ranks { rank < groups.size and groups[rank].has(key) })
    and every key, list in links {
      ranks.has(key)
        and every link in list { ranks.has(link.target) and ranks[link.target] <= ranks[key] }
    }
}

// The library's search for groups isn't proved, so this checks what matters about its answer. No
// link leads to a later group, and so no circle can leave its own.
fn checked_ranks(groups: [List<Key>], links: Links) -> Map<Key, Size>? {
  claim if result is some(found) { is_ranking(found, groups, links) }

  var ranks = Map<Key, Size>()
  for rank, group in groups {
    for key in group { ranks[key] = rank }
  }

  is_ordered = links.all((key, inner) => {
    ranks.has(key)
      and inner.all(link => ranks.has(link.target) and ranks[link.target] <= ranks[key])
  })

  if is_ordered { ranks } else { none }
}

fn links_from(links: Links, key: Key) -> [Reference] {
  from links

  links.get(key) else panic("a group has only objects and packs that are defined")
}

fn shortest_circle(group: [Key], links: Links) -> List<Key> {
  if group.is_empty() { panic("no group is empty") }
  numbers = Map.of_pairs(List.filled_by(group.size, number => (group[number], number)))
  inside = graph.Graph.of(group, (edges, key) => {
    edges.add_all(links_from(links, key).filter_map(link => numbers.get(link.target)))
  })

  path = inside.shortest_path(0, number => number == 0) else panic("the group is circular")
  path.map(number => group.get(number) else panic("the path stays in the group"))
}

spec fn Tangle.follows(self, links: Links) -> Bool {
  @circle.size >= 2
    and @circle[0] == @circle[@circle.size - 1]
    and (every i in 1..@circle.size { is_linked(links, @circle[i - 1], @circle[i]) })
    and links.get(@circle[@circle.size - 2]) is some(list)
    and any link in list { link.target == @circle[0] and link.at == @at }
}

proof fn linked_circle_is_real(tangle: Tangle, links: Links, all: [Definition]) {
  require tangle.follows(links), are_real(links, all)
  claim tangle.is_real(all)

  prove every outer: Key {
    every inner: Key {
      if is_linked(links, outer, inner) { is_referrer(all, outer, inner) }
    }
  }
}

// The search for a circle isn't proved either, so each of its steps is looked up again.
fn tangle_of(take members: List<Key>, links: Links) -> Tangle {
  claim result.members == old members and result.follows(links)

  circle = shortest_circle(members, links)
  for step in 1..circle.size {
    link = links_from(links, circle[step - 1]).first_where(link => link.target == circle[step])
      else break
    if step == circle.size - 1 and link.target == circle[0] {
      return Tangle { members, circle, at: link.at }
    }
  }

  panic("the circle is made of links")
}

spec fn is_tangled(group: [Key], links: Links) -> Bool {
  group.size > 1 or group.size == 1 and is_linked(links, group[0], group[0])
}

spec fn covers(nesting: Nesting, group: [Key], links: Links) -> Bool {
  (every key in group { nesting.outermost_first.has(key) })
    and if is_tangled(group, links) {
      any tangle in nesting.tangles {
        every key in group { tangle.members.has(key) and nesting.circular.has(key) }
      }
    }
}

pub fn Nesting.new(catalog: Catalog) -> Nesting {
  claim is_nesting_of(result, catalog.definitions)

  links = nested_links(catalog)
  var edges = List<(Key, Key)>()
  for key, inner in links { edges.append(inner.map(link => (key, link.target))) }

  groups = graph.strongly_connected_components(links.keys(), edges)
  ranks = checked_ranks(groups, links) else panic("each group comes after those that it contains")
  var nesting = Nesting {}
  for at, group in reverse groups {
    invariant every done in groups[at..] { covers(nesting, done, links) }
    invariant every found in nesting.tangles { found.is_real(catalog.definitions) }
    invariant nesting.circular.is_empty() or not nesting.tangles.is_empty()

    nesting.outermost_first.extend(group)
    if group.size > 1
        or group is [only] and links_from(links, only).any(link => link.target == only) {
      nesting.circular.extend(group)
      tangle = tangle_of(group.sorted_by(key => key.id[..]), links)
      proof linked_circle_is_real(tangle, links, catalog.definitions)
      nesting.tangles.push(tangle)
    }
  }

  prove every path: List<Key> {
    if is_circle(catalog.definitions, path) {
      any group in groups {
        is_tangled(group, links) and every key in path { group.has(key) }
      }
    }
  } by {
    circle_stays_in_its_group(catalog.definitions, links, groups, ranks, path)
  }

  nesting
}

// The groups that an object is directly in. One that's on a circle has none, since there's no
// telling which object is the outer one.
pub fn Nesting.parents_of(self, catalog: Catalog, object: Key) -> List<Key> {
  if @circular.has(object) { [] } else { catalog.referrers(object, :object) }
}

proof fn ranks_never_rise(ranks: Map<Key, Size>, path: [Key], first: Int, second: Int) {
  require 0 <= first <= second < path.size
  require every key in path { ranks.has(key) }
  require every i in 1..path.size { ranks[path[i]] <= ranks[path[i - 1]] }
  claim ranks[path[second]] <= ranks[path[first]]
  decreases second

  if first < second { ranks_never_rise(ranks, path, first, second - 1) }
}

proof fn circle_stays_in_its_group(
  all: [Definition],
  links: Links,
  groups: [List<Key>],
  ranks: Map<Key, Size>,
  path: [Key],
) {
  require every owner in all { has_links_of(links, owner, all) }
  require is_ranking(ranks, groups, links), is_circle(all, path)
  claim any group in groups {
    is_tangled(group, links) and every key in path { group.has(key) }
  }

  prove every i in 0..path.size {
    any owner in all { owner.key == path[i] }
  } by {
    prove is_referrer(all, path[i], path[if i + 1 < path.size { i + 1 } else { 1 }])
  }

  prove every i in 1..path.size { is_linked(links, path[i - 1], path[i]) }
  prove every i in 0..path.size { ranks.has(path[i]) }

  prove every i in 0..path.size { ranks[path[i]] == ranks[path[0]] } by {
    ranks_never_rise(ranks, path, 0, i)  // It's between the two ends, which have the same rank.
    ranks_never_rise(ranks, path, i, path.size - 1)
  }

  group = groups[ranks[path[0]]]
  prove every key in path { group.has(key) }
}

fn Tangle.error(self) -> Problem {
  var message = "circular nesting: {@circle.map(key => key.id).join(" -> ")}"
  shown = Set.of(@circle)
  others = @members.filter(key => not shown.has(key)).map(key => key.id)
  if not others.is_empty() {
    message.add(", with more circles through {others.join(", ")}")
  }

  @at.lone_error(message)
}

pub fn Nesting.problems(self) -> List<Problem> {
  claim result.size == @tangles.size
  claim every i, problem in result { problem.is_lone_error_at(@tangles[i].at) }

  @tangles.map(tangle => tangle.error())
}
