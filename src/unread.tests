import ./samples { mix_with_extras }
import ./validation { validate }

// The element has no ID, so it's an error wherever it's read, too.
test "wherever a definition or a block is put, it isn't passed over in silence" {
  mix = mix_with_extras()
  expect validate(mix, none, none).exit_code() == 0

  tag_starts = List.filled_by(mix.size, at => at).filter(at => at > 0 and mix[at] == '<')
  at = each(tag_starts)
  element = each(
    "audioProgramme",
    "audioContent",
    "audioObject",
    "audioPackFormat",
    "audioChannelFormat",
    "audioStreamFormat",
    "audioTrackFormat",
    "audioTrackUID",
    "audioBlockFormat",
  )

  // The blocks of a type that isn't covered aren't read, and its channel has a warning for that.
  in_hoa = mix[..at].ends_with("'0004' >") or mix[..at].ends_with("</order></audioBlockFormat>")
  if element == "audioBlockFormat" and in_hoa { return }

  expect validate("{mix[..at]}<{element}/>{mix[at..]}", none, none).problems
    .any(problem => { problem.severity is :error and problem.at.column == at + 1 })
}
