# Notes

## Open questions about the spec
None.

## Rules that must always hold
1. A theme that's written keeps all that we asked of it, on the very colors in the files. Every pairing has its contrast, every gap is met, every pin is unchanged, and every other role has a shade of its own color. No role leaves the shade that we prefer without need, and the shades are the closest unless the report says otherwise.
2. Every file gives the same value for a role in a theme, even after a run that was cut short.
3. A theme that can't work is left out of every file, and the other themes are still written. Its report covers what's at fault, at any effort: the rest can work once we take out the listed pairings and gaps, and those of roles for which no shades were found. It says so whenever it may name more.
4. system.css gives each visitor one whole theme, never a mix: that of the last setting which they match and whose theme is written, or else the usual one. A `system` statement changes no shade, and no other style sheet, app file or swatch page.
5. A needed contrast that we write with a decimal comma is always refused, and never read as some other number.
6. A run never destroys a file that we put there ourselves.

## Other rules

### The design file
- No formula is built in, so a design without one is a mistake.
- A formula's text begins after the `=` of its `let`, so `let x = // 2 parts` has a comment. Its expressions may nest about 500 deep.
- A line ends with LF, CR LF or CR, and a byte-order mark at the start of the file is ignored.
- Colors are written #rgb or #rrggbb, and are opaque.
- Every role, pair and gap needs a value in every theme. A pairing that's declared twice counts twice, and has to meet both contrasts.
- A role can't sit on itself, and a needed contrast can't be negative.
- A value with no theme's name that follows another value is reported at its own line and column, which for `4,5` are the 5's. The message says that the usual value comes first or, if a pair has a comma directly between two digits there, to write a decimal point.
- A `system` statement may name the usual theme alone, and may name one theme several times.

### Choosing shades
- A tone is CIE lightness. A house color takes the place of the nearest whole tone that it can have.
- A preferred tone needn't be on the scale, and the nearest shade then doesn't count as a move. A pinned tone needn't be either, and is used exactly.
- The closest shades are those with the least sum of squared distances, in tones, from the preferred ones. So two roles move a little rather than one a lot, and a background may move too unless it's pinned.
- A contrast is compared with no tolerance, and a tie passes. Where the formula gives no finite number, those two colors don't meet the pairing.
- The same design and effort always give the same files. A tie between equally close shades, or equally fair conflicts, may fall either way.
- Each search has the whole effort, and explaining a withheld theme takes several searches.

### The report and the swatch page
- A contrast is shown rounded down to two places, even if it's negative.
- What a gap has is counted in its own direction, and either way for `apart`. "At most" is the most that the two roles' pins and scales allow, whatever else is asked of them.
- A theme's gaps are listed in the order declared. One with no gaps has no heading for them on the swatch page.
- Conflicts that share a pairing or a gap may come to light one run at a time.
- A report lists its conflicts first, and then all the roles for which no shades were found, on one line. A conflict that may have an innocent pairing or gap is followed by a line that says so.

### The files
- A block of system.css has a color even if an earlier block gives it too. Its roles are in the order declared, and the report counts the colors that it puts back.
- A mistake in the design leaves the earlier files as they were. After a disk error, they're either as they were or all new, unless a disk that can't swap two folders also fails to put them back.
- If a crash on such a disk leaves no color-themes, the next run begins by putting the old one back.
- Edits to generated files are overwritten. Empty folders and .DS_Store files in color-themes are dropped.
- The names color-themes and .color-themes.tmp in the output folder belong to the program. Neither can be a link.
