import ./fixtures { catalog_of, listed, timed_channel }

// The blocks are called B1, B2 and so on, and are on the lines with those numbers.
fn problems_in(times: Str) -> List<Text> {
  channel = catalog_of([timed_channel("AC_00031001", times)]).definitions[0]
  listed(channel.problems + problems(channel, Schedule(channel)))
    .map(line => line.replace("AB_00031001_0000000", "B"))
}

test "blocks that touch pass" {
  expect problems_in(
    each("+", "0.0+", "+1.0", "0.0+0.0 0.0+0.1 00:00:00.04410S44100+0.2 14400S48000+1S3")
  ).is_empty()
}

test "the smallest gap or overlap is an error" {
  expect problems_in("0.0+1.0 00:00:01.00001S48000+1.0") == [
    "2 error: gap of 1/48000 s: B1 ends at 00:00:01.00000, and B2 starts at 00:00:01.00001S48000",
  ]
  expect problems_in("0.0+1.000000000000000000001 1.0+1.0") == [
    "2 error: overlap of 0.000000000000000000001 s: B1 ends at 00:00:01.000000000000000000001, and B2 starts at 00:00:01.00000",
  ]
}

test "a late first block gets a warning" {
  expect problems_in("1S48000+1.0") == ["1 warning: gap of 1/48000 s before the first block, B1"]
  expect problems_in("0.000000000001+1.0")
    == ["1 warning: gap of 0.000000000001 s before the first block, B1"]
}

test "blocks that are only out of order have no gap or overlap" {
  expect problems_in("0.0+1.0 2.0+1.0 1.0+1.0")
    == ["3 error: B3 is out of order: it starts before B2"]
}

test "blocks are judged in order of their starts, and as written if they start together" {
  expect problems_in("3.0+1.0 0.0+1.0 1.0+0.0 1.0+1.0") == [
    "2 error: B2 is out of order: it starts before B1",
    "1 error: gap of 1 s: B4 ends at 00:00:02.00000, and B1 starts at 00:00:03.00000",
  ]
}

test "a block with unknown times isn't taken for a gap, and hides no other" {
  expect problems_in("0.0+1.0 1.0+00:00:61.0 2.0+1.0 4.0+1.0") == [
    `2 error: the duration of B2, "00:00:61.0", isn't a time: minutes and seconds go up to 59`,
    "4 error: gap of 1 s: B3 ends at 00:00:03.00000, and B4 starts at 00:00:04.00000",
  ]
  expect problems_in("{each("+", "0.0+", "+1.0")} 1.0+1.0")
    == ["1 error: B1 needs an rtime and a duration, since its channel has several blocks"]
}
