import ./timecode

fn span(start: Str, duration: Str) -> Span { Span(timecode.parse(start), timecode.parse(duration)) }

fn describe(spans: [Span]) -> Text {
  seams(spans)
    .map(seam => match seam.fit {
      :touch => "touches {seam.earlier}"
      :gap(size) => "{timecode.length_text(size)} after {seam.earlier}"
      :overlap(size) => "{timecode.length_text(size)} into {seam.earlier}"
    })
    .join(", ")
}

test "blocks touch across notations, and through one of no length" {
  spans = [
    span("0.0", "0.1"),
    span("4410S44100", "0.0"),
    span("0.10", "9600S48000"),
    span("0.3", "1.0"),
  ]
  expect describe(spans) == "touches 0, touches 1, touches 2"
}

test "a rounded decimal doesn't touch the sample that it stands for" {
  expect describe([span("0.0", "16000S48000"), span("0.33333", "1.0")]) == "1/300000 s into 0"
  expect describe([span("0.0", "16000S48000"), span("0.33334", "1.0")]) == "1/150000 s after 0"
}

test "there's no gap while a long block lasts" {
  expect describe([span("0.0", "10.0"), span("2.0", "1.0"), span("10.0", "1.0")])
    == "8 s into 0, touches 0"
}

test "the last to end needn't be the last to start" {
  expect last_to_end([span("0.0", "1.0"), span("1.0", "9.0"), span("2.0", "1.0")]) == 1
  expect last_to_end([]) is none
}

test "no blocks, or one, have no seams" {
  expect describe([]) == "" and describe([span("1.0", "1.0")]) == ""
}

test "one sample too many is an overrun" {
  spans = [span("0.0", "1.0"), span("1.0", "1S48000"), span("48001S48000", "47999S48000")]
  expect overrun(spans, Seconds.of(2)) is none

  found = try overrun(spans, Seconds.of(1))
  expect (found.first, found.count) == (1, 2)
  expect timecode.length_text(found.excess) == "1/48000 s"
}
