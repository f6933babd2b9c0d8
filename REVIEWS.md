# Reviews
Both of the first review's bugs, its first question, and the second review's bugs 1 and 3 have since
been mended. The owner chose to leave the rest as it is, and README.md gives each as a limit.

## 2027-01-06, second review, at bdb7a89
Four more bugs. The first three let a faulty mix exit with 0. The code is as it was for the review
below, so that one's bugs are still open.

### Bugs
**1. A sample count with a decimal point is read as seconds.** This makes the programme 3 s long, as an
exporter that prints its counts as floats might write it. The helicopter plays until 6 s.

    sed '5s/start=.*"/end="144000.0S48000"/' examples/mix.xml | tmp/main - -c examples/common.xml

- Right: an error that this isn't a time. NOTES.md lists five forms, and `s.zSf` isn't one, though
  src/sharing.tests uses it once. With `144000S48000`, the mix gets `AO_1003 ends 3 s after the end of
  APR_1001`.
- Seen: `3 tracks, 0 errors, 0 warnings`, and exit code 0. An object's `duration="96000.0S48000"` is
  likewise taken for 96,000 s, which turns an overrun into a warning about a gap.

**2. One coded track excuses all of its object's missing tracks.** This makes the stereo bed coded, and
gives its object a second pack, which has no track:

    sed '/<audioStreamFormat /,/<\/audioStreamFormat/s|<audioChannelFormatIDRef.*|<audioPackFormatIDRef>AP_00010002</audioPackFormatIDRef>|; s/formatLabel=.*"/formatDefinition="DolbyE"/' examples/common.xml > coded.xml
    sed '13a<audioPackFormatIDRef>AP_00031001</audioPackFormatIDRef>' examples/mix.xml | tmp/main - -c coded.xml

- Right: `AO_1001 has no track for AC_00031001`, as with examples/common.xml. "An object's tracks have to
  fill its packs exactly" (NOTES.md), and the coded streams say that they hold only the stereo pack.
- Seen: `3 tracks, 0 errors, 3 warnings`, and exit code 0. No warning is about a missing track. An object
  also passes if its only track is a coded one whose pack it doesn't name at all.

**3. A fault inside a common definition is lost if the mix repeats that definition.** This puts a second
block inside FrontLeft's block in the common file, and copies the original FrontLeft into the mix:

    sed '14s|$|<audioBlockFormat audioBlockFormatID="AB_00010001_00000002" rtime="20.0" duration="5.0"/>|' examples/common.xml > nested.xml
    sed -n 9,16p examples/common.xml | sed '4r /dev/stdin' examples/mix.xml | tmp/main - -c nested.xml

- Right: `nested.xml:14:53: error: this audioBlockFormat isn't read`, as examples/mix.xml itself gets.
  NOTES.md says that "a common definition that the mix repeats counts as used", and excuses only unused ones.
- Seen: `3 tracks, 0 errors, 0 warnings`, and exit code 0. An extra channel in a repeated common pack
  is lost too, if it's misspelled `audioChannelFormatIdRef`. Unlike the first review's bug 2, these
  are inside a definition.

**4. A group that outlasts its programme hides the overruns inside it.** Here the helicopter starts at 2 s
with no duration, in a 20 s group, in a 5 s programme:

    sed '5s/10.00000/05.00000/; 17s/>/ duration="20.0">/; 20s/ duration="[^"]*"//' examples/mix.xml | tmp/main - -c examples/common.xml

- Right: the group's error, and `overrun of 1 s`, which it gets if the group has no duration. NOTES.md
  says that such an object ends with the first object or programme that contains it, "and its blocks are
  held to that".
- Seen: the group's error, and `warning: gap of 14 s` after the block that overruns. The mix fails anyway,
  but the report says that the channel is too short when it's too long.

### For the owner to decide
Each was tried, and neither README.md nor NOTES.md clearly rules it out.
1. **Should a misplaced reference be an error, as a misplaced block is?** Put
   `<group><audioObjectIDRef>AO_1002</audioObjectIDRef></group>` in AO_1002 itself, and that circle passes
   with no warning. So does a missing ID there, in a block, or in a misspelled `audioObjectIDRefs`.
2. **Should an object that never plays get a warning?** A programme runs from 01:00:00 to 02:00:00, and an
   object with no duration and one untimed block copies its `start="01:00:00"`. So it starts as the
   programme ends, and nothing is said. Nor is anything said about such an object with `duration="0.0"`.
3. **Should an overrun give its full size?** Only the first block's is given. A channel that runs ten
   minutes over gets `overrun of 0.00001 s … (2 blocks overrun it)`, which looks like rounding.
4. **Should a second `--common` or `--tracks` be refused?** The earlier file is ignored in silence, even if
   it conflicts with the mix or doesn't exist.
5. **May complementary objects share a track?** Two alternatives in one programme get an overlap error.
6. **Should a vendor's prefixed element be read as ADM's?** `<v:clipIdRef>` in an object is an error. A
   `<v:position>` with a child, in a block, ends the whole report with `expected only text in this element`.
7. **Should a Matrix pack have to be filled?** An object whose tracks carry the matrix's input channels
   fails for that, though README.md says that other channel types aren't checked.

### Tried, with nothing else found
- 3,000 drawn mixes, some faulty, each run again with its formats shuffled between the two files, some
  repeated, and some UIDs left to their rows. Listings, messages and exit codes matched, except that a
  reference that's missing in both the XML and a row is reported twice, as NOTES.md says.
- 2,000 drawn nestings against a separate model of the lines and columns of missing references and
  circles, in each encoding and kind of line end, with comments and character references inside IDs.
- Other odd times, control characters in names, `-0.0` in positions, files given as pipes or links,
  a file name that isn't UTF-8, and a closed input or output.
- Size: 60,000 objects in a chain, in one circle, in 30,000 circles, with one ID, and on one UID. Also
  1,000 levels of shared groups, XML a million deep, 65,535 rows, 100,000 sample rates, and a time of
  100,000 digits. None took over 2 s.

Again there was no export from another ADM tool, nor the text of BS.2076.

## 2027-01-06, at 6ca4b59
Two bugs. Each lets a faulty mix pass without a word.

### Bugs
**1. A nested pack needs no tracks if another nested pack has the same channels.** Here a pack holds a
stereo bed and a stereo downmix, and the downmix has no tracks. Save this as two.xml:

    <audioFormatExtended>
      <audioObject audioObjectID="AO_1001" audioObjectName="Beds">
        <audioPackFormatIDRef>AP_00011001</audioPackFormatIDRef>
        <audioTrackUIDRef>ATU_00000001</audioTrackUIDRef>
        <audioTrackUIDRef>ATU_00000002</audioTrackUIDRef>
      </audioObject>
      <audioPackFormat audioPackFormatID="AP_00011001" audioPackFormatName="Both" typeLabel="0001">
        <audioPackFormatIDRef>AP_00010002</audioPackFormatIDRef>
        <audioPackFormatIDRef>AP_00011002</audioPackFormatIDRef>
      </audioPackFormat>
      <audioPackFormat audioPackFormatID="AP_00011002" audioPackFormatName="Downmix" typeLabel="0001">
        <audioChannelFormatIDRef>AC_00010001</audioChannelFormatIDRef>
        <audioChannelFormatIDRef>AC_00010002</audioChannelFormatIDRef>
      </audioPackFormat>
    </audioFormatExtended>

Save this as two.txt, and run `tmp/main two.xml -c examples/common.xml -t two.txt`:

    1 ATU_00000001 AC_00010001 AP_00010002
    2 ATU_00000002 AC_00010002 AP_00010002

- Right: an error, since "an object's tracks have to fill its packs exactly" (NOTES.md), and no track
  belongs to AP_00011002. If the object names the two inner packs itself, it gets `AO_1001 has no
  track for AC_00010001, AC_00010002`. If a pack isn't allowed to hold a channel twice, that's an
  error too, as it already is when the pack lists it twice directly.
- Seen: `2 tracks, 0 errors, 0 warnings`, and exit code 0. Giving the downmix its two tracks makes the
  mix fail, with `ATU_00000003 carries AC_00010001, for which the packs of AO_1001 have no place`.

**2. In the common file, a misplaced block or definition is dropped in silence, unless it's inside
another definition.** This puts a block of FrontLeft, which the mix uses, just after that channel's
end tag:

    sed '16s|$|<audioBlockFormat audioBlockFormatID="AB_00010001_00000002" rtime="00:00:20.0" duration="00:00:05.0"/>|' examples/common.xml > stray.xml
    tmp/main examples/mix.xml -c stray.xml

- Right: an error at stray.xml:16:24. NOTES.md says that "a block that isn't directly in a channel is
  an error", and excuses only the common definitions that the mix doesn't use. With the same
  definitions in the mix, it gets `this audioBlockFormat isn't read, since it has to be directly in
  audioChannelFormat`. Just before the end tag, it gets an overrun of 15 s.
- Seen: `3 tracks, 0 errors, 0 warnings`, and exit code 0. A conflicting definition of one of the mix's
  channels passes too, if the common file has it inside an unknown element such as `<group>`.

### For the owner to decide
Each was tried, and each follows a ticket, README.md or NOTES.md.
1. **Should a group's end free a track where the object also plays outside that group?** An object with
   no duration is in a 25 s group in one programme, and directly in another of 60 s. A second UID of
   the longer programme takes its track at 40 s, and the mix passes, which seems to go against rule 10.
   That's the open question in NOTES.md. It also passes with just one programme, if the object is in
   both a 25 s group and a 60 s one.
2. **Should a UID be in use only in the programme whose object names it?** In one programme, UID 1 has
   a track for 0 to 10 s, and UID 2 for 10 to 20 s. In another, UID 1 has it alone for 20 s. Neither
   programme has a clash, but the mix fails with an overlap of 10 s.
3. **Should these ways to hide an overrun fail?** A 9 s block in a 2 s object exits with 0 if the length
   is written `duraton=`, which warns, or as `adm:duration=` or a `<duration>` element, which don't.
   So does a sole block that has `lduration="9.0"` in place of `duration`.
4. **Should XML with no objects pass when there's a table?** examples/common.xml, given as the mix with
   one row, exits with 0 and no warning. So a delivery script wouldn't notice the wrong file.
5. **Should an unresolved track pass if its track format says PCM?** A stream that states no format, and
   names a pack but no channel, counts as coded even then. It warns, and exits with 0.
6. **Should references in `authoringInformation` be followed?** A missing pack there passes in silence,
   though SPEC.md says that missing references are reported. An earlier ticket accepted this.

### Tried, with nothing else found
- 2,000 drawn channels against Python's fractions, with gaps, overlaps and overruns down to 10^-20 s.
- 4,000 drawn mixes of nested objects in up to three programmes, on one track, against a separate
  model of containment and clashes.
- 5,000 copies of the examples with IDs, times and references swapped, doubled or dropped. None
  panicked, and each exit code matched its report. On those and 1,000 of the drawn mixes, `--brief`
  matched a separate folding of the full report.
- Tables with a byte-order mark, CRLF, lone CRs, UTF-16, odd padding and repeated rows. Odd numbers in
  positions, IDs in lower case, and ADM inside comments and CDATA.
- A file cut short, the same file twice over, a mix as its own common file or table, the report piped
  back in, a folder, and a full disk.
- Size: 60,000 objects on 128 tracks in 20 programmes, also on one line, defined twice and overlapping.
  One object with 60,000 packs, and 200,000 blocks in reverse. None took over 4 s.

No export from another ADM tool was at hand, nor the text of BS.2076.
