# Notes

## Open questions
- Should a group's stated end count if an end further out on the same way is unknown? It does,
  since the group has to lie within what contains it. So an overlap inside a 25 s group is
  reported even if its programme's end is unreadable. The mix fails either way.
- May a track name a pack that contains its object's pack? It may not: it fills a place only in one of
  the object's packs that is, or nests, the pack that it names. So a 5.1 track in a stereo object fails,
  even if the 5.1 pack nests that stereo one.

## Rules that must always hold
These are about the times and references that are read. README.md's limits say which aren't.
1. Blocks that touch pass, however their times are written.
2. No gap, overlap or overrun is too small to be reported, and its size is given exactly. An overrun's
   size is that of its first block.
3. A track carries the same thing whether its definitions are in my mix or in the common file.
4. Every missing reference and every circular nesting is reported, with its file, line and column,
   with or without `--brief`.
5. I'm never told that a track carries a channel unless its references lead there, and only there.
6. A mix with an error never exits with 0, and no file makes the command crash or loop forever,
   so long as the memory lasts. Nesting has no limit but that.
7. A time or a block that's skipped for its name, in one of the four places that README.md lists, is
   always reported.
8. A mix with no tracks never exits with 0.
9. A correct mix passes, however many tracks it has, apart from the cases in README.md's limits.
10. A mix never passes if two UIDs of one programme are in use on one track at once, however briefly,
    and however its objects are grouped. Those that only touch pass.
11. A UID carries the same thing whether its references are in the XML or in its row.
12. With `--brief`, each problem is either printed or counted on exactly one line.
13. The totals and the exit code are the same with `--brief` as without.
14. Coded tracks aside, an object passes only if its packs are filled exactly, however they nest.

## Other rules
**Severity**
- Warnings: a channel's blocks start after their object starts or stop before it ends; a content,
  object or track that nothing uses; an empty object; a track with no pack; a missing name; an
  unknown top-level element in the mix; a channel type or coded stream that isn't covered; a stream
  that names both a channel and a pack; a block numbered after another channel; a loudspeaker with a
  label but no position; X, Y or Z beyond 1; a wrong `cartesian` flag; a common definition that's
  renamed; an unknown name that isn't one of the five in README.md.
- Every other problem is an error. Broken XML in either file is the only problem reported, even
  if the track table has some too.

**Times**
- A time is `hh:mm:ss`, `hh:mm:ss.z`, `hh:mm:ss.zSf`, `s.z` or `zSf`, with any number of digits in
  all but `mm` and `ss`. Samples after a point have to be fewer than the rate. Nothing else is a time,
  not even `144000.0S48000`.
- A time is printed as a decimal if that's exact, or else at a usual sample rate or in lowest terms.
- A block's `rtime` counts from its object's start. An object's `start` counts from the programme's
  start, even when it's nested. With no `start`, an object begins at 0, which is an error if it's
  nested in one that starts later.
- An object has to lie within every object and programme that contains it. With no `duration`, it
  ends when the first of those directly around it does, and its blocks are held to that. A group's
  stated end counts even if it outlasts its programme, which is an error. The object may keep a shared
  track for longer, as README.md says.
- Only a channel's sole block may leave out `rtime` or `duration`.
- Blocks have to be written in order of their starts. Gaps and overlaps are judged in that order.
- Every gap, overlap and overrun of that end is reported, however small, and not just the least of them.
- A gap's or an overlap's size is the distance from a block's start to the latest end before it,
  even for a block that lies wholly inside an earlier one.
- An overrun is reported once for each object and channel, at the first block, with a count.
- No gap is reported just after a block whose times are missing or unreadable.

**References**
- The case of an ID's hexadecimal digits doesn't matter, and they're printed in capitals. A
  malformed ID is an error, but references to it are followed.
- An ID with two meanings is an error, and neither wins, whichever files they're in. A track that
  depends on it is unresolved.
- References outside the core, such as those in `authoringInformation` and `tagList`, aren't followed.
  Nor is one inside an unknown element or a block.
- A track names a channel, a track format, or both if they agree. The link between a track format
  and its stream may be written at either end.
- A stream is coded if it names a pack and no channel, and doesn't say that it's PCM. Its tracks are
  shown as unresolved, which gets a warning, and each excuses its object's missing tracks. Any other
  stream with no channel is an error.
- A WAV file's `chna` chunk is read only as text, by `--tracks`. Without that, a track that's defined
  only there is a missing reference.
- Each pack has its own place for each channel that it lists directly. A pack that's reached twice
  within one of an object's packs counts once.
- A track may fill a place in the pack that it names, or in one nested in that. One that names no pack
  may fill any place for its channel. `ATU_00000000` fills a place with silence.
- If the report lists no track, there's an error at the mix's `audioFormatExtended`, along with any
  other problems. Silence isn't a track.
- A complementary object has to exist, but isn't nested, so it can't make a circle.
- Objects or packs that all contain each other get one error, which shows one circle and names the rest.
- A mix may repeat a common definition if it has the same references, type, times, speaker labels
  and positions. It then gets every error that only the common copy has, and one if the common file
  has it twice. An error that both copies have, such as a missing reference, is reported only in the
  mix's. It has to have the same words, and be in the same block if it's in one.
- Common definitions that the mix doesn't use aren't checked, and that includes any with no ID.
- A misplaced block or definition that's outside all of the common file's definitions is an error,
  whatever the mix uses.
- An object, content or programme in the common file is shown and checked only if the mix leads to
  it, even if it names the mix's tracks.

**The track table**
- A row may have spaces or tabs around it, and zeros before its number. A comment's `#` has to be in
  column 1, and the rest of its line may be in any encoding.
- A row's references are added to each definition of its UID, in either file, before those are
  compared. So a bare UID with a row may repeat a full one in the common file.
- A row counts as a use of a UID that only the common file defines, so that UID is listed and checked.
- A missing reference that's both in the XML and in a row is reported at each.
- A UID that's defined twice and has no row gets one error for that, at its first definition.
- An object's times can't be worked out if they're unreadable, or if it has two meanings. Nor can they
  if it has no duration, and the end of any way to it would come from such an object, content or
  programme, or from around a circle. Each of those is an error already, and no overlap is guessed.
- A UID's programmes are those in its listing, whichever of its objects they hold. Its times in use
  count in all of them.
- A way isn't traced above an ID with two meanings, or around a circle. If a group below that states
  its end, that way counts only for an object in no programme, and then in place of its other ways.

**Alike problems**
- An ID or a clock time is set aside only if it's a whole word, apart from quotes, commas and
  parentheses at its ends. That goes for text quoted from the file too.
- Any kind of ID is as good as another, but the number of them counts, as in a list of channels.
- A malformed ID counts, and so does a time that can't be read, such as `00:00:61.00000`.
- An element that isn't a reference that its owner can have isn't a missing reference, so it folds.

**Unknown names**
- An unknown attribute is reported at its element, several in the order written. An unknown element
  is reported at itself, unless it already gets an error as misplaced or as a wrong reference.
- A common definition that the mix repeats counts as used, so each copy's unknown names are reported.

**XML**
- Names, ID forms, defaults and ranges haven't been checked against the text of BS.2076.
- A file has one `audioFormatExtended`, at any depth. Serial ADM's frame times aren't understood.
- A definition that isn't directly in that, or a block that isn't directly in a channel, is an error,
  and isn't read.
- It may be UTF-8, UTF-16 with a byte-order mark, or ISO-8859-1. A byte-order mark overrides the
  declared encoding, and a file that's all ASCII may declare any.
- An element's namespace prefix is ignored. An attribute that has one isn't ADM's, and isn't read.
- A DOCTYPE with declarations is refused, and nothing external is loaded.
- Elements outside the core, such as gain, jumpPosition, loudness and alternative values, only have
  to be well-formed, unless they're directly in a loudspeaker or object channel, or are named like a
  reference or one of the core's elements.
