import ./drawn_mixes { Format, Home, stereo_formats, stereo_users }
import ./fixtures { check, define }
import ./report { Report }

// Validates the formats where they're placed, and then with all of them in the mix.
fn split_and_local(formats: [(Format, Home)]) -> (Report, Report) {
  users = stereo_users.map(line => define(line))
  mix = formats.filter(((_, home)) => home is not :common).map(((format, _)) => format.xml())
  common = formats.filter(((_, home)) => home is not :mix).map(((format, _)) => format.xml())
  all = formats.map(((format, _)) => format.xml())
  (check(users + mix, common), check(all + users))
}

test "a correct mix passes wherever its formats are" (homes: [Home; 8]) {
  (split, local) = split_and_local(List.filled_by(8, at => (stereo_formats[at], homes[at])))
  expect split == local and split.problems.is_empty()
  expect split.tracks.map(track => track.channel)
    == [`AC_00010001 "ac_00010001"`, `AC_00010002 "ac_00010002"`]
}

test "tracks carry the same wherever their formats are, even broken ones" (
  homes: [Home?; 8],
  extra: List<(Format, Home)>,
) {
  var formats = copy extra
  for at, home in homes {
    if home is some(kept) { formats.push((stereo_formats[at], kept)) }
  }

  (split, local) = split_and_local(formats)
  expect split.tracks == local.tracks
  if split.tracks.any(track => track.channel.starts_with("unresolved")) {
    expect split.exit_code() == 1
  }
}
