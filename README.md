# rolecolors

Makes light, dark and high-contrast themes from a few house colors. You list the roles, which sits on which, and the contrast that each pairing needs under your own formula. It grows a scale of shades from each color, and gives each role the shade nearest your preference that keeps every pairing readable. A theme that can't work is withheld, and the roles at fault are named.

    stet build -o tmp/rolecolors
    tmp/rolecolors examples/harbor.design out

Then open out/color-themes/swatches.html.

## The design file

    color navy = #2457d6
    color slate = #64748b

    // WCAG 2. See examples/apca.design for another formula.
    let linear(c) = if c / 255 <= 0.04045 then c / 255 / 12.92 else ((c / 255 + 0.055) / 1.055) ^ 2.4
    let luminance(r, g, b) = 0.2126 * linear(r) + 0.7152 * linear(g) + 0.0722 * linear(b)
    let above = luminance(fg.r, fg.g, fg.b) + 0.05
    let below = luminance(bg.r, bg.g, bg.b) + 0.05
    let contrast = max(above, below) / min(above, below)

    themes light, dark, high-contrast

    role page = pin #ffffff, dark: slate 10
    role text = slate 15, dark: slate 95
    role button = navy
    role button-label = navy 100

    pair text on page = 7, high-contrast: 15
    pair button on page = 3
    pair button-label on button = 4.5, high-contrast: 7

Declare each thing above where it's used. An indented line continues the one before. Names of colors, themes and roles have lower-case letters, digits and hyphens. After `=`, a role or a pair has its usual value and any exceptions for themes.

- **Shades** are named by tone, from 0 (black) to 100 (white). A scale has every fifth tone, 98, and the house color itself. For others, put a line such as `shades 10, 30, 50, 70, 90` above the colors.
- **A role** prefers a shade (`navy 40`) or the house color (`navy`), and may get any shade of that scale. One that's pinned (`pin #ffffff`, `pin navy`, `pin navy 40`) never moves.
- **A pair** can list several roles on each side, as in `pair text, link on page, card = 4.5`.
- **The formula** is the value named `contrast`, where more is better. It's given `fg.r`, `fg.g`, `fg.b`, `bg.r`, `bg.g` and `bg.b`, from 0 to 255. It can use `+ - * / ^`, `min`, `max`, `abs`, `sqrt`, `cbrt`, `ln`, `exp`, and `if … then … else …` with `<`, `<=`, `>` or `>=`.

## What it writes

`rolecolors DESIGN FOLDER` replaces FOLDER/color-themes as a whole, and refuses to if you've added a file there.

| File | The role button-label is |
|-|-|
| css/THEME.css | `--color-button-label`, on `:root` |
| themes.css | the same, on `[data-theme="THEME"]` |
| android/THEME/theme_colors.xml, to copy to res/values or res/values-night | `@color/theme_button_label` |
| apple/Themes.xcassets | `Color("THEME/button-label")` |
| swatches.html | shown with the pairings and scales |

It exits with 0 if every theme was written, 1 if any was withheld, 2 for a mistake in the design or the command line, and 3 if it couldn't write.

A very tangled design can take more searching than `--effort N` allows. The report then says so, and the theme is either readable but perhaps not the closest, or withheld if no answer was found.

## How sure it is

- **Proved:** in a theme that's made, a pinned role has exactly its color, and every other role has a shade of its own scale. A color's hexadecimal text spells exactly its three channels.
- **Checked on every run:** each pairing is measured again on the theme's final, rounded colors. It's proved that no theme can be made without passing that check.
- **Only tested:** reading the design file, evaluating the formula and growing the scales. That a theme is withheld only when it has to be, that the right roles are named and that the shades are the closest, all against a search of every choice. That all the files agree, by reading them back with other parsers. That a crash or a second run never leaves a mix of old and new files, and that your own files are left alone.
