# Reviews

## 2027-01-07, of 8be187a

Two bugs, both in the report on a withheld theme once the effort runs out. No wrong color was written, no file was lost, and nothing panicked.

### Bugs

Both inputs begin with the five `let` lines of examples/harbor.design, and are run with the usual effort.

**1. A withheld theme's report can name only innocent roles, and none that are at fault.**

    color gray = #777777
    themes light
    role page = pin #ffffff
    role s1 = gray
    role s2 = gray
    role s3 = gray
    role s4 = gray
    role s5 = gray
    role s6 = gray
    role s7 = gray
    role s8 = gray
    role s9 = gray
    pair s1, s2, s3, s4, s5, s6, s7, s8, s9 on page = 1.5
    gap s2 from s1 = 10 apart
    gap s3 from s1, s2 = 10 apart
    gap s4 from s1, s2, s3 = 10 apart
    gap s5 from s1, s2, s3, s4 = 10 apart
    gap s6 from s1, s2, s3, s4, s5 = 10 apart
    gap s7 from s1, s2, s3, s4, s5, s6 = 10 apart
    gap s8 from s1, s2, s3, s4, s5, s6, s7 = 10 apart
    gap s9 from s1, s2, s3, s4, s5, s6, s7, s8 = 10 apart
    role x = gray
    role y = gray
    role z = gray
    pair x on y, z = 4.7
    pair y on z = 4.7

- Right: the report names x, y and z. They can't work, since 4.7 × 4.7 is over 21, while the chart series s1 to s9 can, at tones 0, 10, … 80. SPEC.md has "the troublesome roles named", and so does rule 4 of NOTES.md. That allows *more* roles than are at fault when the effort runs out, but not that those at fault are left out.
- Did: exit 1, with just `no shades were found for s1, s2, s3, s4, s5, s6, s7, s8, s9: a higher --effort searches longer`. With `--effort 100000`, or with x, y and z declared first, it names just their three pairings.

**2. (Minor) A conflict can include an innocent pairing, with no word that the effort ran out.**

    color gray = #777777
    themes light
    role page = pin #ffffff
    role card = gray 95
    role s1 = gray
    role s2 = gray
    role s3 = gray
    role s4 = gray
    role s5 = gray
    role s6 = gray
    role s7 = gray
    role s8 = gray
    pair s1, s2, s3, s4, s5, s6, s7, s8 on page, card = 3
    gap s2 from s1 = 10 apart
    gap s3 from s1, s2 = 10 apart
    gap s4 from s1, s2, s3 = 10 apart
    gap s5 from s1, s2, s3, s4 = 10 apart
    gap s6 from s1, s2, s3, s4, s5 = 10 apart
    gap s7 from s1, s2, s3, s4, s5, s6 = 10 apart
    gap s8 from s1, s2, s3, s4, s5, s6, s7 = 10 apart

- Right: either leave out `s8 on page`, or say that the effort ran out. NOTES.md allows the extra pairing, but README.md says that when a design takes more searching than `--effort` allows, "the report then says so".
- Did: `these can't all be met:` lists 37 pairings and gaps, with `s8 on page needs 3` among them, and nothing mentions the effort. `--effort 200000` lists the other 36, and so doesn't blame page at all.

### For the owner to decide

Each was tried, and does what README.md or NOTES.md says.

- **Is the usual effort enough for a chart's colors?** Bug 1's design without x, y and z can work, but is withheld after 0.1 s. `--effort 100000` makes it in 0.4 s.
- **Should a withheld theme take its earlier files with it?** If it's the `system` statement's usual theme, the run removes system.css, which every page loads. A site that's served from that folder, or a build that ignores exit code 1, then has no colors.
- **Should a visitor who wants dark and more contrast get a light theme?** They do without `dark-contrast`, as in examples/harbor.design, where their page is #ffffff. This is an open question in NOTES.md.
- **Should a run warn before it undoes your changes?** It silently drops a line that was added to themes.css, and takes color-themes from mode 700 back to 755.
- **Should U+2028, U+0085 or a form feed end a comment?** They don't, so a `pair` after one is silently ignored, though some editors show it on a line of its own.

### What was tried

- The 23 cases of examples.jsonl and ticket.jsonl all pass.
- 2,000 random designs with pins, gaps and a `system` statement agree with a separate search of every choice, on which themes are withheld and on the closest shades. The style sheets and app files agree, each of the four kinds of visitor gets the right whole theme, the report's counts are right, and the statement changes no other theme file. No browser was at hand, so the cascade was a model.
- All 101 shades of about 18,000 house colors, with the edges of sRGB among them, have the tone that they're named for.
- About 90 odd statements and formulas: broken `system` lines, decimal commas, keywords as names, other encodings, precedence, undefined numbers and deep nesting.
- The output folder: links, a pipe, a name that isn't UTF-8, a hand-made system.css, the design or another output folder inside it, a list of generated files that's cut short, 60 runs at once, and 169 runs killed at random moments.
- Size: 10,000 roles in two themes take 2 s. The slowest at the usual effort was 30 s, for 400 roles with hundreds of conflicts, four themes and 101 shades.
