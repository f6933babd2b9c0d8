// A mix with no fault has to pass. No claim says so, so these try correct mixes of every size.
import ./fixtures { block_id, check, define, define_block, positions, printed, timed, timed_object }

data Style {
  has_programme: Bool = false,
  has_streams: Bool = false,   // Each track reaches its channel by a track format and a stream.
  cites_common: Bool = false,  // The formats are in the common file.
}

// A mix as it's written, with the channel that each of its tracks should be shown to carry.
data Mix {
  style: Style,
  objects: List<Text> = [],
  users: List<Text> = [],
  formats: List<Text> = [],
  channels: List<Text> = [],
}

fn hex(number: Int, width: Size) -> Text { number.hex(width).upper_ascii() }

fn blocks(digits: Str, is_bed: Bool) -> Text {
  (left, right) = (positions("azimuth=30 elevation=0"), positions("azimuth=-30 elevation=45"))
  if is_bed {
    return define_block(block_id(digits, 1), inside: "<speakerLabel>M+030</speakerLabel>{left}")
  }

  define_block(block_id(digits, 1), timed("rtime", "0.0+1.5"), left)
    + define_block(block_id(digits, 2), timed("rtime", "72000S48000+00:00:02.5"), right)
}

// Adds a bed, or else a moving object, with a pack of `size` channels and a track for each.
fn Mix.add_object(edit self, is_bed: Bool, size: Int) {
  (label, number) = (if is_bed { "0001" } else { "0003" }, hex(0x1001 + @objects.size, 4))
  (object, pack) = ("AO_{number}", "AP_{label}{number}")
  var tracks = List<Text>()
  for _ in 0..size {
    digits = "{label}{hex(0x1001 + @channels.size, 4)}"
    (track, channel) = ("ATU_{hex(@channels.size + 1, 8)}", "AC_{digits}")
    @formats.push(define(channel, inside: blocks(digits, is_bed)))
    if @style.has_streams {
      @formats.push(define("AS_{digits} {channel} AT_{digits}_01", "formatLabel='0001'"))
      @formats.push(define("AT_{digits}_01 AS_{digits}"))
      @users.push(define("{track} AT_{digits}_01 {pack}"))
    } else {
      @users.push(define("{track} {channel} {pack}"))
    }

    tracks.push(track)
    @channels.push(channel)
  }

  @formats.push(define("{pack} {@channels.last_items(size).join(" ")}"))
  time = if is_bed { "+" } else { "2.0+4.0" }
  @users.push(timed_object("{object} {pack} {tracks.join(" ")}", time))
  @objects.push(object)
}

fn expect_pass(bed_sizes: [Int], moving_objects: Int, style: Style) {
  var mix = Mix { style }
  for size in bed_sizes { mix.add_object(true, size) }
  for _ in 0..moving_objects { mix.add_object(false, 1) }
  if style.has_programme {
    mix.users.push(define("ACO_1001 {mix.objects.join(" ")}"))
    mix.users.push(define("APR_1001 ACO_1001", "start='01:00:00.0' end='01:00:10.0'"))
  }

  found = if style.cites_common {
    check(mix.users, mix.formats)
  } else {
    check(mix.users + mix.formats)
  }

  expect found.problems == [] and found.exit_code() == 0
  expect found.tracks.map(track => "{track.channel.cut(' ').0}") == mix.channels
}

// These are loops, and not drawn, so that no run can leave a size out.
fn expect_each_size_to_pass(style: Style) {
  for tracks in 1..=128 {
    expect_pass([tracks], 0, style)
    expect_pass([], tracks, style)
    bed = min(tracks - 1, 10)
    if bed > 0 { expect_pass([bed], tracks - bed, style) }
  }
}

test "a bed, moving objects or both pass with any number of tracks up to 128" {
  expect_each_size_to_pass(Style {})
}

test "so they do in a programme, with streams and common definitions" {
  expect_each_size_to_pass(Style { has_programme: true, has_streams: true, cites_common: true })
}

type BedSize = Int where 1 <= it <= 24
type BedSizes = List<BedSize> where it.size <= 3
type ObjectCount = Int where 1 <= it <= 56

test "any mixture of beds and moving objects passes" (
  beds: BedSizes,
  moving: ObjectCount,
  style: Style,
) {
  expect_pass(beds.map(size => Int(size)), moving, style)
}

// Each loudspeaker's label, azimuth and elevation.
const speakers_of_7_1_4: List<(Text, Int, Int)> = [
  ("M+030", 30, 0),
  ("M-030", -30, 0),
  ("M+000", 0, 0),
  ("LFE1", 45, -30),
  ("M+090", 90, 0),
  ("M-090", -90, 0),
  ("M+135", 135, 0),
  ("M-135", -135, 0),
  ("U+045", 45, 30),
  ("U-045", -45, 30),
  ("U+135", 135, 30),
  ("U-135", -135, 30),
]

test "a 7.1.4 bed passes" {
  var lines = List<Text>(), tracks = "", channels = "", expected = ""
  for at, (label, azimuth, elevation) in speakers_of_7_1_4 {
    (track, digits) = ("ATU_{hex(at + 1, 8)}", hex(0x11001 + at, 8))
    inside =
      "<speakerLabel>{label}</speakerLabel>{positions("azimuth={azimuth} elevation={elevation}")}"
    lines.push(define("AC_{digits}", inside: define_block(block_id(digits, 1), inside: inside)))
    lines.push(define("{track} AC_{digits} AP_00011001"))
    tracks.add(" {track}")
    channels.add(" AC_{digits}")
    expected.add("""
      {track}
        channel    AC_{digits} "ac_{digits.lower_ascii()}"
        carries    loudspeaker: {label} at azimuth {azimuth}, elevation {elevation}, distance 1
        pack       AP_00011001 "ap_00011001"
        object     AO_1001 "ao_1001"


      """)
  }

  holders = [define("AO_1001 AP_00011001{tracks}"), define("AP_00011001{channels}")]
  found = check(holders + lines)
  expect printed(found) == "{expected}12 tracks, 0 errors, 0 warnings\n"
  expect found.exit_code() == 0
}
