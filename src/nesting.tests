import ./fixtures { catalog_of, define, listed }

fn circles_in(lines: [Text]) -> List<Text> {
  listed(Nesting(catalog_of(lines)).problems()).sorted()
}

test "a circle is reported once, at the reference that closes it" {
  expect circles_in([
    define("AO_1001 AO_1002"),
    define("AO_1002 AO_1003"),
    define("AO_1003 AO_1002 AO_1004"),
    define("AO_1004 AO_1003"),
    define("AP_00011001 AP_00011001"),
  ])
    == [
      "3 error: circular nesting: AO_1002 -> AO_1003 -> AO_1002, with more circles through AO_1004",
      "5 error: circular nesting: AP_00011001 -> AP_00011001",
    ]
}

test "sharing an object, or being its alternative, isn't circular" {
  complement = "<audioComplementaryObjectIDRef>AO_1001</audioComplementaryObjectIDRef>"
  expect circles_in([
    define("AO_1001 AO_1002 AO_1003"),
    define("AO_1002 AO_1003 AO_1009"),
    define("AO_1003", inside: complement),
  ]).is_empty()
}

type Node = Int where 0 <= it < 5

test "just the objects that can reach themselves are circular" (edges: List<(Node, Node)>) {
  var ids = List.filled_by(5, n => "AO_100{n}"), reaches = [[false; 5]; 5]
  for (outer, inner) in edges {
    ids[outer].add(" AO_100{inner}")
    reaches[outer][inner] = true
  }

  for via in 0..5 {
    for a in 0..5 {
      for b in 0..5 {
        reaches[a][b] = reaches[a][b] or reaches[a][via] and reaches[via][b]
      }
    }
  }

  nesting = Nesting(catalog_of(ids.map(line => define(line))))
  order = nesting.outermost_first.map(key => key.id)
  for a in 0..5 {
    id = "AO_100{a}"
    expect nesting.circular.has(Key { kind: :object, id }) == reaches[a][a]
    expect nesting.problems().count(problem => problem.message.contains(id))
      == if reaches[a][a] { 1 } else { 0 }
    for b in 0..5 {
      if reaches[a][b] and not reaches[b][a] {
        expect (try order.find(id)) < (try order.find("AO_100{b}"))
      }
    }
  }
}

test "a circle may run through both files, or through one meaning of an ambiguous ID" {
  outer = define("AP_00010001 AP_00010002")
  inner = define("AP_00010002 AP_00010001")
  [problem] = Nesting(catalog_of([outer], ["", inner])).problems() else panic("there's one")
  column = (try inner.find_bytes("<audioPackFormatIDRef")) + 1
  expect problem.at == Location { source: :common, line: 2, column }
  expect circles_in([outer, define("AP_00010002"), inner])
    == ["3 error: circular nesting: AP_00010001 -> AP_00010002 -> AP_00010001"]
}

test "groups that split a circle, or leave something out, are refused" {
  links = nested_links(catalog_of([define("AO_1001 AO_1002"), define("AO_1002 AO_1001")]))
  [one, two] = links.keys() else panic("there are two")
  expect checked_ranks([[one, two]], links) is not none
  expect checked_ranks([[one], [two]], links) is none
  expect checked_ranks([[one]], links) is none
}
