# Notes

## Open questions about the spec
- "The smallest gap, overlap or overrun is reported" is read as "however small it is". So all of
  them are reported, and not just the least.
- The spec doesn't say which file wins when the mix and the common definitions give one ID two
  meanings. Neither does: it's an error, and a track that depends on that ID is unresolved.
- The text of BS.2076 wasn't at hand. Element names, ID forms, defaults and ranges are from memory
  of BS.2076-2, and should be checked against it.
- Should an unknown name inside a definition get a warning? It gets none, so `Duration=` or
  `<audioBlockformat>` is ignored, and a mix can pass with an overrun. Warning of them takes the
  standard's full list of names, and would also flag a vendor's extensions.
- Should a mix with no tracks fail? It passes, and so does a common file that's given as the mix.
- Should a track that's unresolved because its stream is coded fail the mix? It gets a warning.
- Should references outside the core be followed, such as those in `authoringInformation` and
  `tagList`? They aren't, so a missing one there isn't reported.
- Should every reference that closes a circle get an error? Objects or packs that all contain each
  other get one, so a second circle among them may only show once the first is mended.
- May the common file hold objects, contents and programmes? The spec names packs and channels, so
  these are neither shown nor checked unless the mix leads to them, even if they name its tracks.
- When a block lies wholly inside an earlier one, is the overlap its own length? The size that's
  given is the distance to the earlier block's end.
- Should a nested object with no `start` begin with the object around it? It begins at 0, which is
  an error if the outer one starts later.
- Should nesting have a limit? The spec gives none, so a file of 10 MB with packs or objects nested
  tens of thousands deep can use up the memory, against rule 6. README.md has the measurements.

## Rules that must always hold
1. Blocks that touch pass, however their times are written.
2. No gap, overlap or overrun is too small to be reported, and its size is given exactly.
3. A track carries the same thing whether its definitions are in my mix or in the common file.
4. Every missing reference and every circular nesting is reported, with its file, line and column.
5. I'm never told that a track carries a channel unless its references lead there, and only there.
6. A mix with an error never exits with 0, and no file makes the command crash or loop forever.

## Other rules
**Severity**
- Warnings: a channel's blocks start after their object starts or stop before it ends; a content,
  object or track that nothing uses; an empty object; a track with no pack; a missing name; an
  unknown top-level element; a channel type or coded stream that isn't covered; a stream that names
  both a channel and a pack; a block numbered after another channel; a loudspeaker with a label but
  no position; X, Y or Z beyond 1; a wrong `cartesian` flag; a common definition that's renamed.
- Every other problem is an error. Broken XML in either file is the only problem reported.

**Times**
- A time is `hh:mm:ss`, `hh:mm:ss.z`, `hh:mm:ss.zSf`, `s.z` or `zSf`, with any number of digits in
  all but `mm` and `ss`. Samples after a point have to be fewer than the rate.
- A time is printed as a decimal if that's exact, or else at a usual sample rate or in lowest terms.
- A block's `rtime` counts from its object's start. An object's `start` counts from the programme's
  start, even when it's nested, and is 0 if it's absent.
- An object has to lie within every object and programme that contains it. With no `duration`, it
  ends when the first of those does, and its blocks are held to that.
- Only a channel's sole block may leave out `rtime` or `duration`.
- Blocks have to be written in order of their starts. Gaps and overlaps are judged in that order.
- A gap's or an overlap's size is the distance from a block's start to the latest end before it.
- An overrun is reported once for each object and channel, at the first block, with a count.
- No gap is reported just after a block whose times are missing or unreadable.

**References**
- The case of an ID's hexadecimal digits doesn't matter, and they're printed in capitals. A
  malformed ID is an error, but references to it are followed.
- A track names a channel, a track format, or both if they agree. The link between a track format
  and its stream may be written at either end.
- A stream is coded if it names a pack and no channel, and doesn't say that it's PCM. Its tracks are
  shown as unresolved. Any other stream with no channel is an error.
- A WAV file's `chna` chunk isn't read, so a track that's defined only there is a missing reference.
- An object's tracks have to fill its packs exactly. `ATU_00000000` fills a place with silence.
- A complementary object has to exist, but isn't nested, so it can't make a circle.
- Objects or packs that all contain each other get one error, which shows one circle and names the rest.
- A mix may repeat a common definition if it has the same references, type, times, speaker labels
  and positions. Common definitions that the mix doesn't use aren't checked.
- An object, content or programme in the common file is shown for a track only if the mix leads to it.

**XML**
- A file has one `audioFormatExtended`, at any depth. Serial ADM's frame times aren't understood.
- A definition that isn't directly in that, or a block that isn't directly in a channel, is an error,
  and isn't read.
- It may be UTF-8, UTF-16 with a byte-order mark, or ISO-8859-1. A byte-order mark overrides the
  declared encoding, and a file that's all ASCII may declare any.
- An element's namespace prefix is ignored. An attribute that has one isn't ADM's, and isn't read.
- A DOCTYPE with declarations is refused, and nothing external is loaded.
- Elements outside the core, such as gain, jumpPosition, loudness and alternative values, only have
  to be well-formed.
