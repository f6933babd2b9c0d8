import ./fixtures { check, define, listed, row_formats, rows_of, timed_object }

// The `in use` rows of a UID that has an object for each word of `times`.
fn in_use(times: Str, rows: Str) -> Text {
  words = times.words().list()
  objects =
    List.filled_by(words.size, n => timed_object("AO_100{n} AP_00031001 ATU_00000001", words[n]))
  found = check(objects + row_formats(), rows: rows_of(rows))
  uid = found.tracks.first_where(track => track.track == "ATU_00000001") else panic("it has a row")
  uid.in_use.join(", ").replace("00:00:0", "").replace(".00000", "")
}

test in_use {
  "8.0+ 1.0+1.0 0.0+48000S48000", "3:1 3:2" => "0 to 2, 8 onward"
  "0.0+5.0 1.0+1.0 4.0+2.0", "3:1 3:2"      => "0 to 6"
  "0.0+1.0 48001S48000+", "3:1 3:2"         => "0 to 1, 1.00001S48000 onward"
  "1.0+ 2.0+1.0", "3:1 3:2"                 => "1 onward"
  "1.0+0.0 x+1.0 2.0+x", "3:1 3:2"          => ""
  "", "3:1 3:2"                             => "0 onward"
  "1.0+1.0", "3:1 4:2"                      => ""
  "1.0+1.0", "3:1 3:1 3:2"                  => ""
  "1.0+1.0", "3:1 3:2 3:2"                  => ""
}

test "UIDs of one programme may touch, and no overlap is too small to fail" {
  zeros = "0".repeat(each(5, 9, 40))
  rows = rows_of(each("3:1 3:2", "3:2 3:1"))
  first = "AO_1001 AP_00031001 ATU_00000001"
  rest = row_formats() + [
    define("APR_1001 ACO_1001"),
    define("ACO_1001 AO_1001 AO_1002"),
    timed_object("AO_1002 AP_00031001 ATU_00000002", "44100S44100+"),
  ]
  expect check(rest + [timed_object(first, "+1.{zeros}")], rows: rows).problems.is_empty()

  found = check(rest + [timed_object(first, "+1.{zeros}1")], rows: rows)
  expect found.exit_code() == 1
  expect found.problems[0].message.starts_with("overlap of 0.{zeros}1 s on track 3: ")
}

test "a UID with two rows clashes with nothing" {
  expect listed(check(row_formats(), rows: rows_of("3:1 3:2 3:1")).problems)
    == ["3 error: ATU_00000001 already has a row on line 1"]
}

// The model counts whole seconds. Each object is in a group of its own, which may be in either
// programme and may end it.
type Second = Int where 0 <= it <= 4
type Uid = Int where 1 <= it <= 4

data ModelObject {
  uid: Uid,
  start: Second,
  duration: Second?,
  group_end: Second?,
  is_in: [Bool; 2],
}

// Second 9 stands for all those after it.
fn is_used(objects: [ModelObject], uid: Int, second: Int) -> Bool {
  own = objects.filter(one => one.uid == uid)
  own.is_empty() or own.any(one => {
    one.start
      <= second
      < (one.duration.map(length => one.start + length) else one.group_end else 10)
  })
}

fn may_overlap(objects: [ModelObject], uid: Int, other: Int) -> Bool {
  [ones, others] = [uid, other].map(wanted => {
    [0, 1].filter(n => objects.any(one => one.uid == wanted and one.is_in[n]))
  }) else panic("two were mapped")

  ones.size > 0 and others.size > 0 and ones.all(n => not others.has(n))
}

fn model_errors(objects: [ModelObject], rows: [(Int, Int)]) -> List<Text> {
  var found = List<Text>()
  for line, (number, uid) in rows {
    for (other_number, other) in rows[..line] {
      if other_number != number or may_overlap(objects, uid, other) { continue }
      both = List.filled_by(10, n => is_used(objects, uid, n) and is_used(objects, other, n))
      start = both.find(true) else continue
      what = both[start..].find(false).map(length => "overlap of {length} s") else "endless overlap"
      uids = "ATU_0000000{other} and ATU_0000000{uid}"
      found.push(
        "{line + 1} error: {what} on track {number}: {uids} are both in use from 00:00:0{start}.00000"
      )
      break
    }
  }

  found
}

fn model_mix(objects: [ModelObject]) -> List<Text> {
  var lines: List<Text> = [define("APR_1000 ACO_1000"), define("APR_1001 ACO_1001")]
  var contents: List<Text> = ["ACO_1000", "ACO_1001"]
  for n, one in objects {
    duration = one.duration.map(length => "{length * 3}S3") else ""
    lines.push(
      timed_object("AO_100{n} AP_00031001 ATU_0000000{one.uid}", "{one.start}.0+{duration}")
    )
    group_duration = one.group_end.map(end => "{end}.00") else ""
    lines.push(timed_object("AO_200{n} AO_100{n}", "+{group_duration}"))
    for at, edit content in contents {
      if one.is_in[at] { content.add(" AO_200{n}") }
    }
  }

  lines + contents.map(ids => define(ids))
}

test "overlaps match a model in whole seconds" (
  drawn: [ModelObject?; 7],
  order: [u8; 4],
  is_apart: [Bool; 4],
) {
  objects = drawn.filter_map(one => one)
  rows = [1, 2, 3, 4]
    .sorted_by(uid => order[uid - 1])
    .map(uid => (if is_apart[uid - 1] { 7 } else { 3 }, uid))
  table = rows_of(rows.map(((number, uid)) => "{number}:{uid}").join(" "))
  found = check(model_mix(objects) + row_formats(), rows: table)
  expect listed(found.problems).filter(line => line.contains("overlap"))
    == model_errors(objects, rows)
}
