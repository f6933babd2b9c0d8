# Notes

## Open questions about the spec
- "The smallest gap, overlap or overrun is reported" is read as "however small it is". So all of
  them are reported, and not just the least.
- The spec doesn't say which file wins when the mix and the common definitions give one ID two
  meanings. Neither does: it's an error, and a track that depends on that ID is unresolved.
- The text of BS.2076 wasn't at hand. Element names, ID forms, defaults and ranges are from memory
  of BS.2076-2, and should be checked against it.

## Rules that must always hold
1. Blocks that touch pass, however their times are written.
2. No gap, overlap or overrun is too small to be reported, and its size is given exactly.
3. A track carries the same thing whether its definitions are in my mix or in the common file.
4. Every missing reference and every circular nesting is reported, with its file, line and column.
5. I'm never told that a track carries a channel unless its references lead there, and only there.
6. A mix with an error never exits with 0, and no file makes the command crash or loop forever.
