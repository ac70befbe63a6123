# Notes

## Open questions
- SPEC.md doesn't say whether a match has to be played to its end. A club has resignations, so one that stops early is accepted, and kept as it is.

## Rules that must always hold
1. Unpacking gives me back every match, in order, with its players and every move.
2. An archive is the same, and unpacks the same, on any number of cores and however busy the machine is.
3. An illegal move never gets into an archive, or out of one.
4. A damaged archive is refused, and never unpacked into wrong matches.
5. A forced move costs nothing, and sensible play takes fewer bits than treating all legal moves equally.
6. A move is only called a brilliancy or a blunder if the deeper search finds it clearly better or worse than the favourite.
7. A command that fails leaves my files as they were.
