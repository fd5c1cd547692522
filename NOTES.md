# Notes

## Open questions about the spec
None.

## Rules that must always hold
1. In a theme that's written, every pairing has the contrast that we asked for, measured on the very colors in the files.
2. A color that we pinned is never changed.
3. Every file gives the same value for a role in a theme, even after a run that was cut short.
4. A theme that can't work is left out of every file, and its report covers what's at fault, at any effort: the rest can work once we take out the listed pairings and gaps, and those of roles for which no shades were found. It says so whenever it may name more. The other themes are still written.
5. A role gets a shade of its own color, and doesn't leave the shade that we prefer without need. Unless the report says otherwise, the shades are the closest.
6. A run never destroys a file that we put there ourselves.
7. A needed contrast that we write with a decimal comma is always refused, and never read as some other number.
8. In a theme that's written, every gap is met on the very colors in the files.
9. No gap costs a pairing its contrast, changes a pinned color, or takes a role off its own scale.
10. A design without gaps gives the same files and report as it would if there were no such thing.
11. system.css gives each visitor one whole theme, never a mix: that of the last setting which they match and whose theme is written, or else the usual one.
12. A `system` statement changes no shade, and no other style sheet, app file or swatch page.
13. A design without a `system` statement gives the same files and report as it would if there were no such thing.

## Other rules
- No formula is built in, so a design without one is a mistake.
- The closest shades are those with the least sum of squared distances, in tones, from the preferred ones. So two roles move a little rather than one a lot, and a background may move too unless it's pinned.
- A tone is CIE lightness. A house color takes the place of the whole tone nearest its own, but only pure black and white take 0 and 100.
- Colors are written #rgb or #rrggbb, and are opaque.
- A preferred tone needn't be on the scale, and the nearest shade then doesn't count as a move. A pinned tone needn't be either, and is used exactly.
- Every role, pair and gap needs a value in every theme. A pairing that's declared twice has to meet both contrasts.
- A value with no theme's name that follows another value is reported at its own line and column, which for `4,5` are the 5's. The message says that the usual value comes first or, if a pair has a comma directly between two digits there, to write a decimal point.
- A role can't sit on itself, and a needed contrast can't be negative.
- A contrast is compared with no tolerance, and a tie passes. It's shown rounded down to two places, even if it's negative.
- Where the formula gives no finite number, those two colors don't meet the pairing.
- What a gap has is counted in its own direction, and either way for `apart`. "At most" is the most that the two roles' pins and scales allow, whatever else is asked of them.
- A theme's gaps are listed in the order declared. One with no gaps has no heading for them on the swatch page.
- A `system` statement may name the usual theme alone, and may name one theme several times.
- The last block of system.css may repeat a usual color. Without `dark-contrast`, a visitor with both settings gets the `contrast` theme.
- A block of system.css has every color in which its theme differs from the usual one, even if an earlier block gives it too. Its roles are in the order declared, and the report counts the colors that it puts back.
- A formula's text begins after the `=` of its `let`, so `let x = // 2 parts` has a comment.
- A formula's expressions may nest about 500 deep.
- The same design and effort always give the same files. A tie between equally close shades, or equally fair conflicts, may fall either way.
- A theme that could work may be withheld when the effort runs out.
- A withheld theme is reported on standard error, before anything is written, and on the swatch page. Conflicts that share a pairing or a gap may come to light one run at a time.
- A report lists its conflicts first, and then all the roles for which no shades were found, on one line. A conflict that may have an innocent pairing or gap is followed by a line that says so.
- Each search has the whole effort, and explaining a withheld theme takes several searches.
- A withheld theme's files from an earlier run are removed, since they may break the pairings that are declared now.
- A line of the design file ends with LF, CR LF or CR.
- A mistake in the design leaves the earlier files as they were. After a disk error, they're either as they were or all new, unless a disk that can't swap also fails to put them back.
- A disk that can't swap two folders, such as a network drive, is allowed. A crash there can leave no color-themes, until the next run puts the old one back.
- Edits to generated files are overwritten. Empty folders and .DS_Store files in color-themes are dropped.
- The names color-themes and .color-themes.tmp in the output folder belong to the program. Neither can be a link.
