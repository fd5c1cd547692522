# rolecolors

Makes light, dark and high-contrast themes from a few house colors. You list the roles, which sits on which, the contrast that each pairing needs under your own formula, and any gaps between roles that must differ. It grows a scale of shades from each color, and gives each role the shade nearest your preference that keeps every pairing readable and every gap met. A theme that can't work is withheld, and the roles at fault are named.

    stet build -o tmp/rolecolors
    tmp/rolecolors examples/harbor.design out

Then open out/color-themes/swatches.html.

## The design file

    color navy = #2457d6
    color slate = #64748b

    // WCAG 2. See examples/apca.design for another formula.
    let linear(c) = if c / 255 <= 0.04045 then c / 255 / 12.92 else ((c / 255 + 0.055) / 1.055) ^ 2.4
    let luminance(r, g, b) = 0.2126 * linear(r) + 0.7152 * linear(g) + 0.0722 * linear(b)
    let above = luminance(fg.r, fg.g, fg.b) + 0.05
    let below = luminance(bg.r, bg.g, bg.b) + 0.05
    let contrast = max(above, below) / min(above, below)

    themes light, dark, high-contrast
    system light, dark: dark, contrast: high-contrast

    role page = pin #ffffff, dark: slate 10
    role text = slate 15, dark: slate 95
    role button = navy
    role button-hover = navy
    role button-label = navy 100

    pair text on page = 7, high-contrast: 15
    pair button, button-hover on page = 3
    pair button-label on button, button-hover = 4.5, high-contrast: 7

    gap button-hover from button = 5 darker, dark: 5 lighter

Declare each thing above where it's used. An indented line continues the one before, and `//` starts a comment. A comment can't have U+000B, U+000C, U+0085, U+2028 or U+2029, which some editors show as a line break. Names of colors, themes and roles have lower-case letters, digits and hyphens.

After `=`, a role, a pair or a gap has its usual value first, and then any exceptions for themes, as in `4.5, dark: 7`. If every theme has an exception, the usual value may stay or be left out. Numbers take a decimal point. A comma always separates values, so a needed contrast of `4,5` is refused, and `max(4,5)` in a formula is 5.

- **Shades** are named by tone, from 0 (black) to 100 (white). A scale has every fifth tone, 98, and the house color itself. For others, put a line such as `shades 10, 30, 50, 70, 90` above the colors.
- **A role** prefers a shade (`navy 40`) or the house color (`navy`), and may get any shade of that scale. One that's pinned (`pin #ffffff`, `pin navy`, `pin navy 40`) never moves.
- **A pair** can list several roles on each side, as in `pair text, link on page, card = 4.5`.
- **A gap** keeps roles from ending up as one color. In `gap hover, pressed from button = 5 darker`, each role on the left is at least 5 tones below each on the right. `5 lighter` is at least 5 above, `5 apart` is either, and `none` asks for nothing, as in `5 apart, high-contrast: none`. The number is whole, from 1 to 100. The roles may have different house colors. Either may move unless it's pinned, and others may move with it. examples/product.design has a whole palette with gaps.
- **A gap is measured** in whole tones on the final colors, whatever the formula, and a tie passes. Only pure black and white are 0 and 100, so #f7f7f7 is 97 and #fefefe is 99.
- **The formula** is the value named `contrast`, where more is better. It's given `fg.r`, `fg.g`, `fg.b`, `bg.r`, `bg.g` and `bg.b`, from 0 to 255. It can use `+ - * / ^`, `min`, `max`, `abs`, `sqrt`, `cbrt`, `ln`, `exp`, and `if … then … else …` with `<`, `<=`, `>` or `>=`.
- **Divide with one slash.** After part of a formula on the same line, `//` and then a digit is refused, as in `x // 10`, so put such a comment on its own line. Only a digit gives it away: `x // n` is `x` and a comment.

## Following a visitor's system settings

    system light, dark: night, contrast: bold, dark-contrast: bold-night

A design can have one `system` statement, anywhere below `themes`. It names the usual theme, and then a theme for any of these settings, in any order.

| Setting | Media query |
|-|-|
| `dark` | `(prefers-color-scheme: dark)` |
| `contrast` | `(prefers-contrast: more)` |
| `dark-contrast` | those two, joined by `and` |

The command then also writes system.css. It begins as the usual theme's own sheet does, and then has an `@media` block for each named setting, in the table's order, so later ones win. A block has the colors that differ from the usual theme's, and an empty one is left out. The report's last line counts them: `system.css: 3 colors from light, 2 from night`.

- **Each visitor gets one whole theme.** Someone who wants both dark and more contrast matches every block, so the last block also puts back any usual color that an earlier one changed. Without `dark-contrast` they get the `contrast` theme, even if it's a light one.
- **A withheld theme gets no block,** as if its setting weren't named. If the usual theme is withheld, there's no system.css and no line for it in the report.

## What it writes

`rolecolors DESIGN FOLDER` replaces FOLDER/color-themes as a whole, and refuses to if you've added a file there. One that's added during a run can end up in FOLDER/.color-themes.tmp. Runs then stop, and say where it is, until you move it.

Each run makes color-themes anew, with the usual permissions. So set your own on FOLDER, the folder above it.

| File | The role button-label is |
|-|-|
| css/THEME.css | `--color-button-label`, on `:root` |
| themes.css | the same, on `[data-theme="THEME"]` |
| system.css, if there's a `system` statement | the same, on `:root`, by the visitor's settings |
| android/THEME/theme_colors.xml, to copy to res/values or res/values-night | `@color/theme_button_label` |
| apple/Themes.xcassets | `Color("THEME/button-label")` |
| swatches.html | shown with the pairings, gaps and scales |

It exits with 0 if every theme was written, 1 if any was withheld, 2 for a mistake in the design or the command line, and 3 if it couldn't write.

A very tangled design can take more searching than `--effort N` allows. The report then says so, and the theme is either readable but perhaps not the closest, or withheld if no answer was found. At any effort, a withheld theme's report covers what's at fault: the theme can work without the pairings and gaps that it lists, and those of the roles for which no shades were found. It may name more than that only if it says that a higher `--effort` searches longer.

## How sure it is

The proofs start once the design file's statements have been read, and end at the text that's handed over to be saved. Reading and saving are only tested, except where this list says more. The proofs say what a run gives if it finishes, not that it finishes.

**Proved**
- **Each theme is asked for just what was declared:** every role, pairing and gap, with that theme's exception or else the usual value. A hexadecimal color is exactly what its digits spell, and `pin navy` is the house color. That a gap declared twice counts twice is only tested.
- **A pinned role has its color,** and every other role has a shade of its own scale. Growing the shades, including the one for `pin navy 40`, is only tested.
- **The formula's arithmetic is right,** by a separate definition in src/formula_meaning.stet. Reading the formula, including which operator goes first, is only tested.
- **A theme is withheld for one of two reasons.** Either no allowed colors can meet all the pairings and gaps that are named, or the search has used up its `--effort`. So a theme that could work may be withheld, but never one whose preferred shades already work, whichever way a tie goes.
- **Each withheld theme gets one message,** before anything is written. Its wording and figures, and the exit code, are only tested.
- **The style sheets and app files agree.** Each theme that's made has its own sheet, its block in themes.css, and its Android and Apple files. Each gives exactly that theme's roles and colors. A withheld theme has none of them.
- **The swatch page shows the same colors.** Below the heading of each theme that's made, every role has a tile in its color, and every pairing and gap has a sample in its two colors, with both names. That they're above the next theme's heading is only tested, as are the figures and all else on the page.
- **system.css gives each visitor one whole theme:** that of the last setting which they match and whose theme is made, or else the usual one. The proof assumes that each block has the right media query for its setting, which is only tested. The file is written just when there's a `system` statement whose usual theme is made.
- **system.css is kept short.** No block is empty or a withheld theme's. Only the last repeats a usual color, and only for a role that an earlier block sets. That no role or block comes twice is only tested, as are the report's counts.
- **Just those files are handed over to be saved,** and no other part of the program writes a file. Saving deletes only its own draft, its list of generated files, and files that it has checked. The check is meant to pass only listed files and .DS_Store. It's only tested, as is all else that's done on the disk, so it isn't proved that your own files are kept.

**Checked on every run**
- Each pairing and each gap is measured again on the theme's final, rounded colors, so two roles with a gap never share a color. It's proved that no theme can be made without passing that check. If one failed it, the run would stop and write nothing. Gaps are measured in tones, and finding a color's tone is only tested.
- For a withheld theme, colors are found and measured for every pairing and gap that isn't blamed, either by name or through a role for which no shades were found. It's proved that no theme can be withheld without passing that check, at any effort. That the report and the swatch page then name all that was blamed is only tested.

**Only tested**
- Reading design files, on random ones whose meaning is known beforehand, and formulas, against a plain model on random ones.
- That a contrast with a decimal comma is refused, and so is a usual value that doesn't come first, `//` before a digit in a formula, or a hidden line break in a comment.
- That the shades are the closest, and that a conflict names no innocent pairing or gap, unless the report says otherwise. Both are tried at small efforts too, and compared with a search of every choice, on small designs.
- That other programs would read the files as we mean them. The tests read them all back for random designs, and test/outputs.py does so with Python's parsers and its own WCAG, APCA and tone formulas. No browser, Xcode or Android tool has opened them.
- That the usual effort is enough to decide a design of texts on surfaces with one tight group of roles, or a palette like examples/product.design, and what the command reports and writes when its effort runs out.
- That up to 50 texts on up to 30 surfaces, in one `pair` and with every tone as a shade, get their closest shades within seconds at the usual effort.
- That a design without gaps or a `system` statement gives the same files and report as it did before there were either, on one example.
- That a `system` statement changes no other file, on random designs.
- That a crash, a disk error or a second run never leaves a mix of old and new files. A crash and an error are tried at each step, on disks that can swap two folders and on those that can't. On the second kind, a crash can leave no folder until the next run.
- That your own files are kept, even one that's added at any step of a run which then crashes or meets a disk error.
