# rolecolors

rolecolors is a command that makes light, dark and high-contrast color themes from a few house colors, and keeps the text readable in all of them.

You write a design file. It lists the roles in your interface, such as page, text and link, and the shade that you prefer for each. It also says which role sits on which, how much contrast each such pairing needs under your own formula, and which roles must differ by a gap in tone. The command grows a scale of shades from each house color, and picks the shades nearest your preferences that meet every pairing and gap. It then writes style sheets, Android and Apple resources, and a swatch page. If a theme can't work, the command withholds it and names the roles at fault.

## A first run

Save this design as site.design, at the top of the project.

```design
color navy = #2457d6
color slate = #64748b

// The contrast ratio of WCAG 2.
let linear(c) = if c / 255 <= 0.04045 then c / 255 / 12.92 else ((c / 255 + 0.055) / 1.055) ^ 2.4
let luminance(r, g, b) = 0.2126 * linear(r) + 0.7152 * linear(g) + 0.0722 * linear(b)
let above = luminance(fg.r, fg.g, fg.b) + 0.05
let below = luminance(bg.r, bg.g, bg.b) + 0.05
let contrast = max(above, below) / min(above, below)

themes light, dark

role page = pin #ffffff, dark: pin slate 10
role text = slate 15, dark: slate 95
role link = navy
role link-hover = navy 35, dark: navy 75

pair text on page = 7
pair link, link-hover on page = 4.5
gap link-hover from link = 5 darker, dark: 5 lighter
```

Build the command with `stet build -o tmp/rolecolors`. Then give it the design, and a folder to write in.

```console
$ tmp/rolecolors site.design out
light: 4 roles, 3 pairings and 1 gap met
dark: 4 roles, 3 pairings and 1 gap met
  link is navy 55, moved from 41
```

The report has a line for each theme, and one for each role that couldn't keep its preferred shade. Navy has the tone 41, on a scale from 0 (black) to 100 (white). That's too dark for a link on the dark page, so there the link moved up to 55. Here is that theme's style sheet.

```console
$ cat out/color-themes/css/dark.css
/* Generated by rolecolors. Edit the design file instead. */
:root {
  --color-page: #171c23;
  --color-text: #eef1f6;
  --color-link: #497ef6;
  --color-link-hover: #96b9ff;
}
```

Open out/color-themes/swatches.html to look over every theme. The folder examples/ has larger designs.

## When a theme is withheld

Add a logo and a yellow badge to the end of site.design, and run the command again.

```design
role logo = pin navy
role badge = pin #ffcc00
pair logo on page = 3
pair link on badge = 4.5
```

```console
$ tmp/rolecolors site.design out
dark: withheld
  these can't all be met: link on page needs 4.5; link on badge needs 4.5
  logo on page needs 3, but the most that it can have is 2.77
light: 6 roles, 5 pairings and 1 gap met
  link is navy 35, moved from 41
  link-hover is navy 30, moved from 35
```

The light theme is still written. The dark one now has no files, not even those of the earlier run, and the command exits with 1. Each line below `dark: withheld` is a separate reason, which goes to standard error and onto the swatch page.

- **"These can't all be met"** lists a conflict, in which each pairing or gap could be met alone. Here, no shade of navy is both light enough for the dark page and dark enough for the badge. Loosen one of them, or give the link on the badge a role of its own.
- **"The most that it can have"** is said of a pairing that can't be met even alone. Here, the logo and the page are both pinned. Change or remove a pin, or ask for less. A gap that can't be met alone says "can be at most".
- **"No shades were found for"** names the roles on which the search gave up. The theme may still be able to work, so try a higher `--effort`.

The report always covers what's at fault. That is, the theme can work without the pairings and gaps that it lists, and those of the roles for which no shades were found. It may name more than that only if it says that a higher `--effort` searches longer.

### Effort

`--effort N` sets how many times a search may go back on a choice, and is 20000 unless you give it. A very tangled design can need more, and the report then says so. Such a theme is withheld if no answer was found. Otherwise it's written and readable, but its shades may not be the closest.

## The design file

A design is a list of statements, like those above. Declare each thing above where it's used. An indented line continues the one before, and `//` starts a comment. A comment can't have U+000B, U+000C, U+0085, U+2028 or U+2029, which some editors show as a line break. Names of colors, themes and roles have lower-case letters, digits and hyphens.

After `=`, a role, a pair or a gap has its usual value first, and then any exceptions for themes, as in `4.5, dark: 7`. If every theme has an exception, the usual value may stay or be left out. Numbers take a decimal point. A comma always separates values, so a needed contrast of `4,5` is refused, and `max(4,5)` in a formula is 5.

- **Shades** are named by tone, from 0 (black) to 100 (white). A scale has every fifth tone, 98, and the house color itself. For others, put a line such as `shades 10, 30, 50, 70, 90` above the colors.
- **A role** prefers a shade (`navy 40`) or the house color (`navy`), and may get any shade of that scale. One that's pinned (`pin #ffffff`, `pin navy`, `pin navy 40`) never moves.
- **A pair** can list several roles on each side, as in `pair text, link on page, card = 4.5`.
- **A gap** keeps roles from ending up as one color. In `gap hover, pressed from button = 5 darker`, each role on the left is at least 5 tones below each on the right. `5 lighter` is at least 5 above, `5 apart` is either, and `none` asks for nothing, as in `5 apart, high-contrast: none`. The number is whole, from 1 to 100. The roles may have different house colors. Either may move unless it's pinned, and others may move with it. examples/product.design has a whole palette with gaps.
- **A gap is measured** in whole tones on the final colors, whatever the formula, and a tie passes. Only pure black and white are 0 and 100, so #f7f7f7 is 97 and #fefefe is 99.
- **The formula** is the value named `contrast`, where more is better. It's given `fg.r`, `fg.g`, `fg.b`, `bg.r`, `bg.g` and `bg.b`, from 0 to 255. It can use `+ - * / ^`, `min`, `max`, `abs`, `sqrt`, `cbrt`, `ln`, `exp`, and `if … then … else …` with `<`, `<=`, `>` or `>=`. examples/apca.design has a formula other than WCAG's.
- **Divide with one slash.** After part of a formula on the same line, `//` and then a digit is refused, as in `x // 10`, so put such a comment on its own line. Only a digit gives it away: `x // n` is `x` and a comment.

## Following a visitor's system settings

A `system` statement asks for one more style sheet, which changes the theme to suit each visitor's settings.

    system light, dark: night, contrast: bold, dark-contrast: bold-night

A design can have one such statement, anywhere below `themes`. It names the usual theme, and then a theme for any of these settings, in any order.

| Setting | Media query |
|-|-|
| `dark` | `(prefers-color-scheme: dark)` |
| `contrast` | `(prefers-contrast: more)` |
| `dark-contrast` | those two, joined by `and` |

The command then also writes system.css. It begins as the usual theme's own sheet does, and then has an `@media` block for each named setting, in the table's order, so later ones win. A block has the colors that differ from the usual theme's, and an empty one is left out. The report's last line counts them: `system.css: 3 colors from light, 2 from night`.

- **Each visitor gets one whole theme.** Someone who wants both dark and more contrast matches every block, so the last block also puts back any usual color that an earlier one changed. Without `dark-contrast` they get the `contrast` theme, even if it's a light one.
- **A withheld theme gets no block,** as if its setting weren't named. If the usual theme is withheld, there's no system.css and no line for it in the report.

## What it writes

`rolecolors DESIGN FOLDER` replaces FOLDER/color-themes as a whole, and refuses to if you've added a file there. One that's added during a run can end up in FOLDER/.color-themes.tmp. Runs then stop, and say where it is, until you move it.

Each run makes color-themes anew, with the usual permissions. So set your own on FOLDER, the folder above it.

| File | The role button-label is |
|-|-|
| css/THEME.css | `--color-button-label`, on `:root` |
| themes.css | the same, on `[data-theme="THEME"]` |
| system.css, if there's a `system` statement | the same, on `:root`, by the visitor's settings |
| android/THEME/theme_colors.xml, to copy to res/values or res/values-night | `@color/theme_button_label` |
| apple/Themes.xcassets | `Color("THEME/button-label")` |
| swatches.html | shown with the pairings, gaps and scales |

It exits with 0 if every theme was written, 1 if any was withheld, 2 for a mistake in the design or the command line, and 3 if it couldn't write.

## What's proved and what's only tested

A rule that's **proved** holds for every design. One that's **checked on every run** is measured just before a theme is made or withheld, and if it failed, the run would stop and write nothing. One that's **only tested** has been tried on examples, many of them random. `stet prove` runs the proofs, and `stet test --scripts` runs the tests.

The proofs start once the design file's statements have been read, and end at the text that's handed over to be saved. They say what a run gives if it finishes, and not that it finishes.

### Reading the design

It's proved that each theme is asked for just what was declared: every role, pairing and gap, with that theme's exception or else the usual value. A hexadecimal color is exactly what its digits spell, and `pin navy` is the house color. The formula's arithmetic is proved against a separate definition, in src/formula_meaning.stet.

The rest is only tested:
- Statements are read rightly, in random designs whose meaning is known beforehand. A gap that's declared twice counts twice.
- Random formulas give what a plain model does, which includes which operator goes first.
- A decimal comma in a contrast is refused. So are a usual value that doesn't come first, `//` before a digit in a formula, and a hidden line break in a comment.

### The colors of a theme

It's proved that a pinned role has its color, and that every other role has a shade of its own scale.

Each pairing and each gap is checked on every run, on the theme's final, rounded colors, so two roles with a gap never share a color. It's proved that no theme can be made without passing that check.

The rest is only tested:
- The shades are grown rightly, including the one for `pin navy 40`. A color's tone, in which gaps are measured, is found rightly.
- The shades are the closest unless the report says otherwise. That's compared with a search of every choice on small designs, at small efforts too.
- The usual effort is enough to decide a design of texts on surfaces with one tight group of roles, or a palette like examples/product.design.
- Up to 50 texts on up to 30 surfaces, in one `pair` and with every tone as a shade, get their closest shades within seconds at the usual effort.

### Withheld themes

It's proved that a theme is withheld for one of two reasons. Either no allowed colors can meet all the pairings and gaps that are named, or the search has used up its effort. So a theme that could work may be withheld, but never one whose preferred shades already work, whichever way a tie goes. It's also proved that each withheld theme gets one message, before anything is written.

That nothing else is at fault is checked on every run. Colors are found and measured for every pairing and gap that isn't blamed, either by name or through a role for which no shades were found. It's proved that no theme can be withheld without passing that check, at any effort.

The rest is only tested:
- The report and the swatch page name all that was blamed. The message's wording and figures are right, and so is the exit code.
- A conflict names no innocent pairing or gap unless the report says otherwise. That too is compared with a search of every choice on small designs, and tried at small efforts.
- When the effort runs out, the command reports and writes what's described above.

### The files

These are proved:
- Each theme that's made has its own sheet, its block in themes.css, and its Android and Apple files. Each gives exactly that theme's roles and colors. A withheld theme has none of them.
- The swatch page shows the same colors. Below the heading of each theme that's made, every role has a tile in its color, and every pairing and gap has a sample in its two colors, with both names.
- system.css is written just when there's a `system` statement whose usual theme is made. It gives each visitor one whole theme: that of the last setting which they match and whose theme is made, or else the usual one.
- No block of system.css is empty or a withheld theme's. Only the last repeats a usual color, and only for a role that an earlier block sets.

The rest is only tested:
- Each block of system.css has the right media query, which the proof assumes. No role or block comes twice, and the report's counts are right. A `system` statement changes no other file, in random designs.
- A theme's tiles and samples are above the next theme's heading. The figures and all else on the swatch page are right.
- Other programs would read the files as we mean them. The tests read them all back for random designs, and test/outputs.py does so with Python's parsers and its own WCAG, APCA and tone formulas. No browser, Xcode or Android tool has opened them.
- The report and files of one example, which has no gaps or `system` statement, match a recorded hash.

### The disk

It's proved that just those files are handed over to be saved, and that no other part of the program writes a file. Saving deletes only its own draft, its list of generated files, and files that have passed a check. That check is meant to pass only listed files and .DS_Store, but it's only tested, so it isn't proved that your own files are kept.

All else that's done on the disk is only tested:
- Your own files are kept, even one that's added at any step of a run which then crashes or meets a disk error.
- A crash, a disk error or a second run never leaves a mix of old and new files. A crash and an error are tried at each step, on disks that can swap two folders and on those that can't, such as a network drive. On the second kind, a crash can leave no folder until the next run.
