import ./fixtures { catalog_of, check, define, row_formats, rows_of, timed_object }
import ./timecode { length_text }

// The period of AO_1001, as "START+END" in seconds.
fn period_in(lines: [Text]) -> Text {
  catalog = catalog_of(lines)
  found = periods(catalog, Nesting(catalog))
  period = found.get(Key { kind: :object, id: "AO_1001" }) else return "unknown"
  "{length_text(period.start)}+{period.end.map(end => length_text(end)) else ""}".replace(" s", "")
}

// AO_1001 is nested in an object, which is in a programme.
fn nested_period(own_time: Str, outer_time: Str, programme_times: Str, extra: Str) -> Text {
  period_in([
    timed_object("AO_1001", own_time),
    timed_object("AO_1002 AO_1001", outer_time),
    define("ACO_1001 AO_1002"),
    define("APR_1001 ACO_1001", programme_times),
    if extra.is_empty() { "" } else { define(extra) },
  ])
}

test nested_period {
  "1.0+2.0", "+", "", ""                   => "1+3"
  "+", "+", "", ""                         => "0+"
  "1.0+", "0.5+4.0", "end='9.0'", ""       => "1+4.5"
  "1.0+", "+", "start='2.0' end='9.0'", "" => "1+7"
  "1.0+", "x+", "end='9.0'", ""            => "1+9"
  "1.0+2.0", "+x", "end='x'", ""           => "1+3"
  "1.0+", "+4.0", "end='x'", ""            => "1+4"
  "1.0+2.0", "+", "", "AO_1002"            => "1+3"
  "x+2.0", "+", "", ""                     => "unknown"
  "x+", "+", "", ""                        => "unknown"
  "1.0+x", "+4.0", "", ""                  => "unknown"
  "1.0+", "+x", "end='9.0'", ""            => "unknown"
  "1.0+", "x+4.0", "", ""                  => "unknown"
  "1.0+", "+", "end='x'", ""               => "unknown"
  "1.0+2.0", "+", "", "AO_1001"            => "unknown"
  "1.0+", "+4.0", "", "AO_1002"            => "unknown"
  "1.0+", "+", "end='9.0'", "ACO_1001"     => "unknown"
  "1.0+", "+", "end='9.0'", "APR_1001"     => "unknown"
}

test "an object on a circle has a period only if it states its duration" {
  expect period_in([timed_object("AO_1001 AO_1002", "+1.0"), timed_object("AO_1002 AO_1001", "+")])
    == "0+1"
  expect period_in([timed_object("AO_1001 AO_1002", "+"), timed_object("AO_1002 AO_1001", "+1.0")])
    == "unknown"
}

// AO_1001 has no duration, and is nested in AO_1002. The first programme lasts 3 s. Each programme
// holds the objects that are given for it.
fn shared_period(outer_time: Str, in_first: Str, in_second: Str, second_times: Str) -> Text {
  period_in([
    timed_object("AO_1001", "1.0+"),
    timed_object("AO_1002 AO_1001", outer_time),
    define("ACO_1001 {in_first}"),
    define("ACO_1002 {in_second}"),
    define("APR_1001 ACO_1001", "end='3.0'"),
    define("APR_1002 ACO_1002", second_times),
  ])
}

test shared_period {
  "+", "AO_1001", "AO_1001", "end='6.0'"             => "1+6"
  "+", "AO_1001", "AO_1001", "end='2.0'"             => "1+3"
  "+", "AO_1001", "AO_1001", "end='144000S48000'"    => "1+3"
  "+", "AO_1001", "AO_1001", "start='5.0' end='9.0'" => "1+4"
  "+", "AO_1001", "AO_1001", ""                      => "1+"
  "+", "AO_1002", "AO_1002", "end='6.0'"             => "1+6"
  "+", "AO_1001", "AO_1002", ""                      => "1+"
  "+", "AO_1001", "", ""                             => "1+3"
  "+2.5", "AO_1002", "AO_1002", ""                   => "1+2.5"
  "+2.5", "AO_1002", "AO_1001", "end='6.0'"          => "1+6"
  "+5.0", "AO_1001", "AO_1002", "end='6.0'"          => "1+5"
  "+5.0", "AO_1001", "", "end='6.0'"                 => "1+3"
  "+9.0", "AO_1002", "AO_1002", "end='6.0'"          => "1+6"
  "+9.0", "AO_1002", "", "end='6.0'"                 => "1+3"
  "+", "AO_1001", "AO_1001", "end='x'"               => "unknown"
  "+5.0", "AO_1002", "AO_1002", "end='x'"            => "1+5"
}

// Each is one way to AO_1001. Its groups and programmes are named after their ends.
table Route         | lines: List<(Text, Text)> {
  programme_3       | [("APR_1001 ACO_1001", "end='3.0'"), ("ACO_1001 AO_1001", "")]
  programme_x       | [("APR_1002 ACO_1002", "end='x'"), ("ACO_1002 AO_1001", "")]
  played_group_x    | [("APR_1003 ACO_1003", ""), ("ACO_1003 AO_1003", ""), ("AO_1003 AO_1001", "duration='x'")]
  loose_content     | [("ACO_1004 AO_1001", "")]
  loose_group_5     | [("AO_1005 AO_1001", "duration='5.0'")]
  loose_group_x     | [("AO_1006 AO_1001", "duration='x'")]
  ambiguous_content | [("ACO_1007 AO_1001", ""), ("ACO_1007", "")]
  untraced_group_8  | [("ACO_1008 AO_1008", ""), ("ACO_1008", ""), ("AO_1008 AO_1001", "duration='8.0'")]
  circle            | [("AO_1009 AO_1009 AO_1001", "")]
}

fn period_by(one: Route, other: Route) -> Text {
  lines = each(one.lines + other.lines, other.lines + one.lines)
  period_in([define("AO_1001")] + lines.map(((ids, times)) => define(ids, times)))
}

test period_by {
  :programme_3, :loose_content      => "0+3"
  :programme_3, :loose_group_5      => "0+3"
  :programme_3, :loose_group_x      => "0+3"
  :programme_3, :untraced_group_8   => "0+3"
  :programme_3, :programme_x        => "unknown"
  :programme_3, :played_group_x     => "unknown"
  :programme_3, :ambiguous_content  => "unknown"
  :programme_3, :circle             => "unknown"
  :loose_content, :loose_group_5    => "0+"
  :loose_content, :untraced_group_8 => "0+8"
  :loose_group_5, :loose_group_x    => "unknown"
  :loose_group_5, :programme_x      => "unknown"
}

// The model counts whole seconds. An object may be in any of those after it, and in any content. A
// content may have a programme of its own.
type Second = Int where 1 <= it <= 6
data ModelObject { duration: Second?, is_in_object: [Bool; 4], is_in_content: [Bool; 3] }
data ModelProgramme { end: Second? }
data ModelMix { objects: [ModelObject; 4], programmes: [ModelProgramme?; 3] }

fn ModelMix.in_object(self, outer: Int) -> List<Int> {
  [0, 1, 2, 3].filter(at => at < outer and @objects[at].is_in_object[outer])
}

fn ModelMix.in_content(self, content: Int) -> List<Int> {
  [0, 1, 2, 3].filter(at => @objects[at].is_in_content[content])
}

fn object_ids(positions: [Int]) -> Text { positions.map(at => "AO_100{at + 1}").join(" ") }

fn ModelMix.lines(self) -> List<Text> {
  var lines = row_formats()
  for at, one in @objects {
    ids = "AO_100{at + 1} AP_00031001 ATU_0000000{at + 1} {object_ids(@in_object(at))}"
    lines.push(timed_object(ids, "+{one.duration.map(length => "{length * 7}S7") else ""}"))
  }

  for at, programme in @programmes {
    lines.push(define("ACO_100{at} {object_ids(@in_content(at))}"))
    end = (programme else continue).end
    lines.push(define("APR_100{at} ACO_100{at}", end.map(time => "end='{time}.0'") else ""))
  }

  lines
}

data ModelWay { is_from_programme: Bool, ends: List<Second?> }

// Every way to the object, with the ends of all that it runs through.
fn ModelMix.ways_to(self, at: Int) -> List<ModelWay> {
  var ways = List<ModelWay>()
  for content, programme in @programmes {
    if @in_content(content).has(at) {
      ways.push(ModelWay { is_from_programme: programme is not none, ends: [programme?.end] })
    }
  }

  for outer, group in @objects {
    if @in_object(outer).has(at) {
      ways.append(@ways_to(outer).map(way => ModelWay { ..way, ends: way.ends + [group.duration] }))
    }
  }

  if ways.is_empty() { [ModelWay { is_from_programme: false, ends: [] }] } else { ways }
}

// Here and below, 99 stands for no end.
fn model_release(mix: ModelMix) -> Int {
  if mix.objects[0].duration is some(stated) { return stated }
  var ways = mix.ways_to(0)
  if ways.any(way => way.is_from_programme) { ways.retain(way => way.is_from_programme) }
  ways.map(way => way.ends.filter_map(end => Int(try end)).min() else 99).max() else 99
}

test "the time that an object frees its track matches a model" (mix: ModelMix) {
  expected = model_release(mix)
  expect period_in(mix.lines()) == if expected == 99 { "0+" } else { "0+{expected}" }
}

fn is_over(end: Second?, second: Int) -> Bool { end is some(time) and time <= second }

// Those of the objects, and of all that they contain, that are still playing in this second.
fn ModelMix.playing(self, positions: [Int], second: Int) -> List<Int> {
  positions
    .filter(at => not is_over(@objects[at].duration, second))
    .flat_map(at => [at] + @playing(@in_object(at), second))
}

// This plays each programme from the top, and knows nothing of ways. The car is in all of them.
test "whatever a programme is playing, no other UID of it can have that track" (
  mix: ModelMix,
  second: Second,
) {
  car = "<audioObjectIDRef>AO_1009</audioObjectIDRef></audioContent>"
  lines = mix.lines().map(line => line.replace("</audioContent>", car))
    + [timed_object("AO_1009 AP_00031001 ATU_00000009", "{second}.0+1.0")]
  for content, programme in mix.programmes {
    if is_over((programme else continue).end, second) { continue }
    for at in Set.of(mix.playing(mix.in_content(content), second)) {
      expect check(lines, rows: rows_of("1:{at + 1} 1:9")).problems
        .any(problem => problem.message.starts_with("overlap of 1 s on track 1: "))
    }
  }
}
