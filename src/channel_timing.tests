import ./fixtures { catalog_of, check, define, listed, spare_track, timed_channel, timed_object }

// The blocks are called B1, B2 and so on, and are on the lines with those numbers.
fn problems_in(times: Str) -> List<Text> {
  channel = catalog_of([timed_channel("AC_00031001", times)]).definitions[0]
  listed(channel.problems + problems(channel, Schedule(channel)))
    .map(line => line.replace("AB_00031001_0000000", "B"))
}

test "blocks that touch pass" {
  expect problems_in(
    each("+", "0.0+", "+1.0", "0.0+0.0 0.0+0.1 00:00:00.04410S44100+0.2 14400S48000+1S3")
  ).is_empty()
}

test "the smallest gap or overlap is an error" {
  expect problems_in("0.0+1.0 00:00:01.00001S48000+1.0") == [
    "2 error: gap of 1/48000 s: B1 ends at 00:00:01.00000, and B2 starts at 00:00:01.00001S48000",
  ]
  expect problems_in("0.0+1.000000000000000000001 1.0+1.0") == [
    "2 error: overlap of 0.000000000000000000001 s: B1 ends at 00:00:01.000000000000000000001, and B2 starts at 00:00:01.00000",
  ]
}

test "a late first block gets a warning" {
  expect problems_in("1S48000+1.0") == ["1 warning: gap of 1/48000 s before the first block, B1"]
  expect problems_in("0.000000000001+1.0")
    == ["1 warning: gap of 0.000000000001 s before the first block, B1"]
}

test "blocks that are only out of order have no gap or overlap" {
  expect problems_in("0.0+1.0 2.0+1.0 1.0+1.0")
    == ["3 error: B3 is out of order: it starts before B2"]
}

test "blocks are judged in order of their starts, and as written if they start together" {
  expect problems_in("3.0+1.0 0.0+1.0 1.0+0.0 1.0+1.0") == [
    "2 error: B2 is out of order: it starts before B1",
    "1 error: gap of 1 s: B4 ends at 00:00:02.00000, and B1 starts at 00:00:03.00000",
  ]
}

test "a block with unknown times isn't taken for a gap, and hides no other" {
  expect problems_in("0.0+1.0 1.0+00:00:61.0 2.0+1.0 4.0+1.0") == [
    `2 error: the duration of B2, "00:00:61.0", isn't a time: minutes and seconds go up to 59`,
    "4 error: gap of 1 s: B3 ends at 00:00:03.00000, and B4 starts at 00:00:04.00000",
  ]
  expect problems_in("{each("+", "0.0+", "+1.0")} 1.0+1.0")
    == ["1 error: B1 needs an rtime and a duration, since its channel has several blocks"]
}

// The model counts time in whole twelfths of a second.
type Twelfths = Int where 0 <= it <= 8
type Notation = decimal_if_exact | samples | short
data ModelBlock { shift: Int?, length: Twelfths, notation: Notation } where (shift else 0) is -2..=2
type ModelBlocks = List<ModelBlock> where 1 <= it.size <= 9

fn written(twelfths: Int, notation: Notation) -> Text {
  whole = "00:00:{(twelfths / 12).zero_pad(2)}"
  match notation {
    :decimal_if_exact if twelfths % 3 == 0 => "{whole}.{(twelfths % 12 / 3 * 25).zero_pad(2)}000"
    :decimal_if_exact | :samples => "{whole}.{twelfths % 12 * 4000}S48000"
    :short => "{twelfths * 3675}S44100"
  }
}

// A size such as "0.25" or "4000/48000".
fn in_twelfths(size: Str) -> Int? {
  (count, rate) = size.cut('/')
  value = (try count.to_float()) * 12.0 / (try (rate else "1").to_float())
  if value == value.round() { value.to_int() } else { none }
}

test "timing errors match a model in whole numbers" (blocks: ModelBlocks, slack: Twelfths) {
  var times = List<Text>(), ends = List<Int>(), expected = List<(Int, Text, Int)>(), start = 0
  for block in blocks {
    start = max(start, (ends.last() else 0) + (block.shift else 0))
    if ends.max() is some(latest) and latest != start {
      expected.push(
        (ends.size + 1, if start > latest { "gap" } else { "overlap" }, (start - latest).abs())
      )
    }

    times.push("{written(start, block.notation)}+{written(block.length, :samples)}")
    ends.push(start + block.length)
  }

  length = max(ends[ends.size - 1] + slack - 4, 0)
  if ends.find_where(end => end > length) is some(at) {
    expected.push((at + 1, "overrun", ends[at] - length))
  }

  report = check([
    timed_channel("AC_00031001", times.join(" ")),
    define("AP_00031001 AC_00031001"),
    timed_object("AO_1001 AP_00031001 ATU_00000000", "7.0+{written(length, :short)}"),
    spare_track(),
  ])
  var found = List<(Int, Text, Int)>()
  for problem in report.problems.filter(each_one => each_one.severity is :error) {
    words = problem.message.words().list()
    found.push((problem.at.line, words[0], try in_twelfths(words[2])))
  }

  expect found.sorted() == expected.sorted()
  expect report.exit_code() == if expected.is_empty() { 0 } else { 1 }
}
