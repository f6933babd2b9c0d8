# Reviews

## 2027-01-06, at 6ca4b59
Two bugs. Each lets a faulty mix pass without a word.

### Bugs
**1. A nested pack needs no tracks if another nested pack has the same channels.** Here a pack holds a
stereo bed and a stereo downmix, and the downmix has no tracks. Save this as two.xml:

    <audioFormatExtended>
      <audioObject audioObjectID="AO_1001" audioObjectName="Beds">
        <audioPackFormatIDRef>AP_00011001</audioPackFormatIDRef>
        <audioTrackUIDRef>ATU_00000001</audioTrackUIDRef>
        <audioTrackUIDRef>ATU_00000002</audioTrackUIDRef>
      </audioObject>
      <audioPackFormat audioPackFormatID="AP_00011001" audioPackFormatName="Both" typeLabel="0001">
        <audioPackFormatIDRef>AP_00010002</audioPackFormatIDRef>
        <audioPackFormatIDRef>AP_00011002</audioPackFormatIDRef>
      </audioPackFormat>
      <audioPackFormat audioPackFormatID="AP_00011002" audioPackFormatName="Downmix" typeLabel="0001">
        <audioChannelFormatIDRef>AC_00010001</audioChannelFormatIDRef>
        <audioChannelFormatIDRef>AC_00010002</audioChannelFormatIDRef>
      </audioPackFormat>
    </audioFormatExtended>

Save this as two.txt, and run `tmp/main two.xml -c examples/common.xml -t two.txt`:

    1 ATU_00000001 AC_00010001 AP_00010002
    2 ATU_00000002 AC_00010002 AP_00010002

- Right: an error, since "an object's tracks have to fill its packs exactly" (NOTES.md), and no track
  belongs to AP_00011002. If the object names the two inner packs itself, it gets `AO_1001 has no
  track for AC_00010001, AC_00010002`. If a pack isn't allowed to hold a channel twice, that's an
  error too, as it already is when the pack lists it twice directly.
- Seen: `2 tracks, 0 errors, 0 warnings`, and exit code 0. Giving the downmix its two tracks makes the
  mix fail, with `ATU_00000003 carries AC_00010001, for which the packs of AO_1001 have no place`.

**2. In the common file, a misplaced block or definition is dropped in silence, unless it's inside
another definition.** This puts a block of FrontLeft, which the mix uses, just after that channel's
end tag:

    sed '16s|$|<audioBlockFormat audioBlockFormatID="AB_00010001_00000002" rtime="00:00:20.0" duration="00:00:05.0"/>|' examples/common.xml > stray.xml
    tmp/main examples/mix.xml -c stray.xml

- Right: an error at stray.xml:16:24. NOTES.md says that "a block that isn't directly in a channel is
  an error", and excuses only the common definitions that the mix doesn't use. With the same
  definitions in the mix, it gets `this audioBlockFormat isn't read, since it has to be directly in
  audioChannelFormat`. Just before the end tag, it gets an overrun of 15 s.
- Seen: `3 tracks, 0 errors, 0 warnings`, and exit code 0. A conflicting definition of one of the mix's
  channels passes too, if the common file has it inside an unknown element such as `<group>`.

### For the owner to decide
Each was tried, and each follows a ticket, README.md or NOTES.md.
1. **Should a group's end free a track where the object also plays outside that group?** An object with
   no duration is in a 25 s group in one programme, and directly in another of 60 s. A second UID of
   the longer programme takes its track at 40 s, and the mix passes, which seems to go against rule 10.
   That's the open question in NOTES.md. It also passes with just one programme, if the object is in
   both a 25 s group and a 60 s one.
2. **Should a UID be in use only in the programme whose object names it?** In one programme, UID 1 has
   a track for 0 to 10 s, and UID 2 for 10 to 20 s. In another, UID 1 has it alone for 20 s. Neither
   programme has a clash, but the mix fails with an overlap of 10 s.
3. **Should these ways to hide an overrun fail?** A 9 s block in a 2 s object exits with 0 if the length
   is written `duraton=`, which warns, or as `adm:duration=` or a `<duration>` element, which don't.
   So does a sole block that has `lduration="9.0"` in place of `duration`.
4. **Should XML with no objects pass when there's a table?** examples/common.xml, given as the mix with
   one row, exits with 0 and no warning. So a delivery script wouldn't notice the wrong file.
5. **Should an unresolved track pass if its track format says PCM?** A stream that states no format, and
   names a pack but no channel, counts as coded even then. It warns, and exits with 0.
6. **Should references in `authoringInformation` be followed?** A missing pack there passes in silence,
   though SPEC.md says that missing references are reported. An earlier ticket accepted this.

### Tried, with nothing else found
- 2,000 drawn channels against Python's fractions, with gaps, overlaps and overruns down to 10^-20 s.
- 4,000 drawn mixes of nested objects in up to three programmes, on one track, against a separate
  model of containment and clashes.
- 5,000 copies of the examples with IDs, times and references swapped, doubled or dropped. None
  panicked, and each exit code matched its report. On those and 1,000 of the drawn mixes, `--brief`
  matched a separate folding of the full report.
- Tables with a byte-order mark, CRLF, lone CRs, UTF-16, odd padding and repeated rows. Odd numbers in
  positions, IDs in lower case, and ADM inside comments and CDATA.
- A file cut short, the same file twice over, a mix as its own common file or table, the report piped
  back in, a folder, and a full disk.
- Size: 60,000 objects on 128 tracks in 20 programmes, also on one line, defined twice and overlapping.
  One object with 60,000 packs, and 200,000 blocks in reverse. None took over 4 s.

No export from another ADM tool was at hand, nor the text of BS.2076.
