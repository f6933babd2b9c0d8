type Rate = u32 where it > 0
type Sixty = u8 where it < 60
type Fraction = u32 where it < 100_000

fn reads_as(text: Str, count: u64, rate: u64) -> Bool {
  parse(text).compare(Seconds.of(count, rate)) == 0
}

test "each way to write a time" {
  expect reads_as(each("00:00:01.5", "00:00:01.50000", "00:00:01.24000S48000", "1.5", "3S2"), 3, 2)
  expect reads_as("01:02:03", 3723, 1)
  expect reads_as("100:00:00.00001", 36_000_000_001, 100_000)
}

test "what isn't a time" {
  text = each("", "5", "-1.0", "+1.0", "1.", ".5", "00:01.0", "0:0:1.0", "00:00:01.5s48000", "1.S4")
  expect parse(text) fails :malformed
  expect parse(each("1e3.0", "00:00:+1.0", "00:00:00:00", "1.2.3", "1S2S3")) fails :malformed
  expect parse(each("00:60:00.0", "00:00:60.0")) fails :over_59
  expect parse(each("00:00:00.0S0", "1S000")) fails :zero_rate
  expect parse("00:00:00.48000S48000") fails :too_many_samples
}

// The marks between the numbers of hh:mm:ss, hh:mm:ss.z, hh:mm:ss.zSf, s.z and zSf.
const forms: List<Text> = ["::", "::.", "::.S", ".", "S"]

test "however up to six numbers are joined, only the five forms are times" {
  var text = "01", marks = ""
  for number in 2..each(2..8) {
    mark = each(":", ".", "S")
    marks.add(mark)
    text.add("{mark}0{number}")
  }

  if forms.has(marks) { _ = parse(text) } else { expect parse(text) fails :malformed }
}

test "the last of 6,000 places counts" {
  zeros = "0".repeat(5999)
  excess = try parse("00:00:01.{zeros}1").excess_over(Seconds.of(1))
  expect length_text(excess) == "0.{zeros}1 s"
}

test "a decimal has its written value" (hours: u8, minutes: Sixty, count: Sixty, part: Fraction) {
  text = "{hours.zero_pad(2)}:{minutes.zero_pad(2)}:{count.zero_pad(2)}.{part.zero_pad(5)}"
  whole = u64(hours) * 3600 + u64(minutes) * 60 + count
  expect reads_as(text, whole * 100_000 + part, 100_000)
  expect time_text(parse(text)) == text
}

test "a printed time or length reads back exactly" (count: u64, rate: Rate) {
  time = Seconds.of(count, rate)
  expect reads_as(time_text(time), count, rate)

  length = length_text(time).trim_suffix(" s").replace("/", "S")
  expect reads_as(
    if length.has('.') or length.has('S') { length } else { "{length}.0" },
    count,
    rate,
  )
}

test time_text {
  Seconds.of(0)              => "00:00:00.00000"
  Seconds.of(24_000, 48_000) => "00:00:00.50000"
  Seconds.of(4, 3)           => "00:00:01.16000S48000"
  Seconds.of(1, 44_100)      => "00:00:00.00001S44100"
  Seconds.of(2, 22)          => "00:00:00.01S11"
}

test length_text {
  Seconds.of(20, 2)      => "10 s"
  Seconds.of(1, 1024)    => "0.0009765625 s"
  Seconds.of(2, 48_000)  => "2/48000 s"
  Seconds.of(2, 600_000) => "1/300000 s"
}
