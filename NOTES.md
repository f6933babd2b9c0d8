# Notes
README.md explains the terms that are used here.

## Rules that must always hold
These are about the times and references that are read. README.md's limits say which aren't.
1. Blocks that touch pass, however their times are written.
2. Every gap, overlap and overrun is reported, however small, with its exact size. An overrun is
   reported once for each object and channel, at its first block, with a count of the blocks.
3. A track carries the same thing whether its definitions are in the mix or in the common file, and
   whether its references are in the XML or in its row.
4. Every missing reference and every circular nesting is reported, with its file, line and column,
   with or without `--brief`.
5. A track is never said to carry a channel unless its references lead there, and only there.
6. A mix with an error never exits with 0. A mix with no tracks gets an error at its
   `audioFormatExtended`, along with any other problems. Silence isn't a track.
7. No file makes the command crash or loop forever, so long as the memory lasts.
8. A time or a block that's skipped for its name, in one of the four places that README.md lists, is
   always reported.
9. A correct mix passes, however many tracks it has, apart from the cases in README.md's limits.
10. A mix never passes if two UIDs of one programme are in use on one track at once, however briefly,
    and however its objects are grouped. Those that only touch pass.
11. With `--brief`, each problem is either printed or counted on exactly one line, and the totals and
    the exit code are the same as without it.
12. Coded tracks aside, an object passes only if its packs are filled exactly, however they nest.

## Other rules
**Severity**
- These are warnings: a channel's blocks start after their object starts or stop before it ends; a
  content, object or track that nothing uses; an empty object; a track with no pack; a missing name;
  an unknown top-level element in the mix; a channel type or coded stream that isn't covered; a stream
  that names both a channel and a pack; a block numbered after another channel; a loudspeaker with a
  label but no position; X, Y or Z beyond 1; a wrong `cartesian` flag; a common definition that's
  renamed; an unknown name that isn't one of the five in README.md. Every other problem is an error.
- Broken XML in either file is the only problem reported, even if the track table has some too.

**Times**
- A time is `hh:mm:ss`, `hh:mm:ss.z`, `hh:mm:ss.zSf`, `s.z` or `zSf`, with any number of digits in
  all but `mm` and `ss`. Samples after a point have to be fewer than the rate. Nothing else is a time,
  not even `144000.0S48000`.
- A time is printed as a decimal if that's exact, or else at a usual sample rate or in lowest terms.
- A block's `rtime` counts from its object's start. An object's `start` counts from the programme's
  start, even when it's nested. With no `start`, an object begins at 0, which is an error if it's
  nested in one that starts later.
- An object has to lie within every group and programme that contains it. With no `duration`, it
  ends when the first of those directly around it does, and its blocks are held to that. A group's
  stated end counts even if it outlasts its programme.
- Only a channel's sole block may leave out `rtime` or `duration`.
- Blocks have to be written in order of their starts. Gaps and overlaps are judged in that order, from
  a block's start to the latest end before it, even for a block that lies wholly inside an earlier one.
- No gap is reported just after a block whose times are missing or unreadable.

**References**
- The case of an ID's hexadecimal digits doesn't matter, and they're printed in capitals. A
  malformed ID is an error, but references to it are followed.
- An ID with two meanings is an error, and neither wins, whichever files they're in. A track that
  depends on it is unresolved.
- A track names a channel, a track format, or both if they agree. The link between a track format
  and its stream may be written at either end. A stream with no channel is an error unless it's coded.
- Without `--tracks`, a UID that's defined only in the WAV file's `chna` chunk is a missing reference.
- A complementary object has to exist, but isn't nested, so it can't make a circle.

**Packs**
- Each pack has its own place for each channel that it lists directly. A pack that's reached twice
  within one of an object's packs counts once.
- A track may fill a place in the pack that it names, or in one nested in that. The pack that it names
  has to be one of its object's, or be nested in one. So a 5.1 track in a stereo object fails, even if
  the 5.1 pack nests that stereo one.
- A track that names no pack may fill any place for its channel. `ATU_00000000` fills a place with
  silence.

**The common file**
- A common definition is checked only if the mix leads to it or repeats it, or if it's a UID with a
  row. So one with no ID never is. An object, content or programme isn't shown or checked just because
  it names the mix's tracks.
- A mix may repeat a common definition if it has the same references, type, times, speaker labels
  and positions. It then gets each copy's unknown names, every error that only the common copy has,
  and an error if the common file has the definition twice. Any other error that both copies have, such
  as a missing reference, is reported only in the mix's. It has to have the same words, apart from the
  line of an earlier block, and be in the same block if it's in one.
- A misplaced block or definition that's outside all of the common file's definitions is an error,
  whatever the mix uses.

**The track table**
- A row may have spaces or tabs around it, and zeros before its number. A comment's `#` has to be in
  column 1, and the rest of its line may be in any encoding.
- A row's references are added to each definition of its UID, in either file, before those are
  compared. So a bare UID with a row may repeat a full one in the common file.
- A missing reference that's both in the XML and in a row is reported at each.
- A UID that's defined twice and has no row gets one error for that, at its first definition.

**Shared tracks**
- A UID's programmes are those in its listing, whichever of its objects they hold.
- An object's times in use are unknown if they're unreadable, or if it has two meanings. So they are
  if it has no duration, and the end of any way to it would come from such an object, content or
  programme, or from around a circle. Each of those is an error already.
- A group's stated end counts even when an end further out on the same way is unknown. So an overlap
  inside a 25 s group is reported even if its programme's end is unreadable.
- A way isn't traced above an ID with two meanings, or around a circle. If a group below that states
  its end, that way counts only for an object in no programme, and then in place of its other ways.

**Alike problems**
- An ID or a clock time is set aside only if it's a whole word, apart from quotes, commas and
  parentheses at its ends. That goes for text quoted from the file too. A time that can't be read,
  such as `00:00:61.00000`, isn't set aside.
- Any kind of ID is as good as another, but the number of them counts, as in a list of channels.
- An element that isn't a reference that its owner can have isn't a missing reference, so it folds.

**XML**
- A file has one `audioFormatExtended`, at any depth. Serial ADM's frame times aren't understood.
- A definition that isn't directly in that, or a block that isn't directly in a channel, is an error,
  and isn't read.
- A file may be UTF-8, UTF-16 with a byte-order mark, or ISO-8859-1. A byte-order mark overrides the
  declared encoding, and a file that's all ASCII may declare any.
- An element's namespace prefix is ignored. An attribute that has one isn't ADM's, and isn't read.
- A DOCTYPE with declarations is refused, and nothing external is loaded.
- Elements outside the core, such as gain, jumpPosition, loudness and alternative values, only have
  to be well-formed, unless they're directly in a loudspeaker or object channel, or are named like a
  reference or one of the core's elements.
- An unknown attribute is reported at its element, several in the order written. An unknown element
  is reported at itself, unless it already gets an error as misplaced or as a wrong reference.
