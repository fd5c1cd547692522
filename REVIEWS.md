# Reviews

The three bugs below have since been fixed, and the owner's answers to the questions are in NOTES.md and README.md.

## 2027-01-07, second review, of 63e53da

One new bug: a plain design can take minutes. No pairing or gap was missed, no file was lost, and nothing panicked. The code hasn't changed since the first review, below, so its two bugs are still open.

### Bug

**3. Many texts on many surfaces take minutes with a fine scale, and still don't get the closest shades.**

This prints a design with 40 texts on 20 surfaces, one `pair`, and no gaps or pins. Run it from the project's top.

    echo "shades $(seq -s, 0 100)"
    grep '^let' examples/harbor.design
    echo 'color gray = #777777'
    echo 'themes light, dark'
    for i in $(seq 0 19); do echo "role s$i = gray $((100 - i%5*5)), dark: gray $((i%5*5))"; done
    for i in $(seq 0 39); do echo "role t$i = gray $((20 + i%5*10)), dark: gray $((80 - i%5*10))"; done
    echo "pair $(seq -s, -f t%g 0 39) on $(seq -s, -f s%g 0 19) = 4.5"

- Right: the closest shades, in seconds. In light, texts stop at tone 45 and surfaces at 93, so the squared distances add up to 2,968. In dark they stop at 54 and 9, for 2,328. Python finds both in 0.1 s by trying every two such limits, and the program accepts those shades when they're pinned.
- Did: printed nothing for 3 min 12 s at the usual effort, and exited with 0. Light has every surface at 99 or 100, for 3,592, which is just what `--effort 0` gives in under a second. Dark has 2,920. Both are further off than the usual scale's 3,400 and 2,500, though this scale has all of its shades. The report does say that closer shades may exist, so it's the time that makes this a bug.
- It isn't only grays, or only this size. With nine house colors, a pinned page and four themes, 40 texts on 20 surfaces took 5 min, and 20 on 10 took 46 s. With the usual scale, 40 on 20 took 23 s. Other runs shared the machine's four cores during all of these.

### For the owner to decide

- **Should README.md say that `//` starts a comment even in a formula?** It only shows one on a line of its own. Someone who knows Python may write `let contrast = abs(fg.r - bg.r) // 10` to divide. The `// 10` is silently dropped, so every contrast is ten times too high, and a pairing that needs 12 passes with grays that are 5 tones apart.

### What was tried

The first review compared small designs with a search of every choice, and timed large ones. This one looked at middle-sized and dense designs, fine scales, and real disk errors.

- 1,000 random designs of 8 to 22 roles and up to 101 shades, under WCAG, APCA and a signed formula, agree with a separate exact solver. The 272 that are made have the closest shades, the right list of moved roles and the right contrasts on the swatch page. In the 728 that are withheld, every conflict is real and has nothing to spare, the rest of the design can work, and each "at most" figure is right.
- Rules 10 and 13 of NOTES.md: those designs give the same files and reports, byte for byte, as a build of 9520a77, from before `system`. The 392 without gaps also match 23717f9, from before gaps.
- 120 palettes with layered surfaces and button states are all made, in 6 s at most. examples/product.design with a chart of 6 to 14 colors takes no longer. Some of both say that closer shades may exist, and some charts are withheld.
- The shades of 6,000 house colors keep their hue to within 9 degrees, leaving out those that are nearly gray.
- 4,578 runs had EIO, ENOSPC or EACCES injected into the built program, at each of its calls on files, once or from then on. The folder was always all old or all new, exit 0 always meant new, and the next run always cleared up.
- 8,000 damaged copies of two examples gave no panic. Wherever a message named a word, its line and column pointed at that word.
- The command line and its surroundings: a design from a pipe, odd folders and efforts, closed or full output, limits on file size and open files, a hard-linked copy of the output, and a list of generated files that has CR LF or is missing.
- Still not tried: a browser, Xcode or an Android tool, since none was at hand.

## 2027-01-07, of 8be187a

Two bugs, both in the report on a withheld theme once the effort runs out. No wrong color was written, no file was lost, and nothing panicked.

### Bugs

Both inputs begin with the five `let` lines of examples/harbor.design, and are run with the usual effort.

**1. A withheld theme's report can name only innocent roles, and none that are at fault.**

    color gray = #777777
    themes light
    role page = pin #ffffff
    role s1 = gray
    role s2 = gray
    role s3 = gray
    role s4 = gray
    role s5 = gray
    role s6 = gray
    role s7 = gray
    role s8 = gray
    role s9 = gray
    pair s1, s2, s3, s4, s5, s6, s7, s8, s9 on page = 1.5
    gap s2 from s1 = 10 apart
    gap s3 from s1, s2 = 10 apart
    gap s4 from s1, s2, s3 = 10 apart
    gap s5 from s1, s2, s3, s4 = 10 apart
    gap s6 from s1, s2, s3, s4, s5 = 10 apart
    gap s7 from s1, s2, s3, s4, s5, s6 = 10 apart
    gap s8 from s1, s2, s3, s4, s5, s6, s7 = 10 apart
    gap s9 from s1, s2, s3, s4, s5, s6, s7, s8 = 10 apart
    role x = gray
    role y = gray
    role z = gray
    pair x on y, z = 4.7
    pair y on z = 4.7

- Right: the report names x, y and z. They can't work, since 4.7 × 4.7 is over 21, while the chart series s1 to s9 can, at tones 0, 10, … 80. SPEC.md has "the troublesome roles named", and so does rule 4 of NOTES.md. That allows *more* roles than are at fault when the effort runs out, but not that those at fault are left out.
- Did: exit 1, with just `no shades were found for s1, s2, s3, s4, s5, s6, s7, s8, s9: a higher --effort searches longer`. With `--effort 100000`, or with x, y and z declared first, it names just their three pairings.

**2. (Minor) A conflict can include an innocent pairing, with no word that the effort ran out.**

    color gray = #777777
    themes light
    role page = pin #ffffff
    role card = gray 95
    role s1 = gray
    role s2 = gray
    role s3 = gray
    role s4 = gray
    role s5 = gray
    role s6 = gray
    role s7 = gray
    role s8 = gray
    pair s1, s2, s3, s4, s5, s6, s7, s8 on page, card = 3
    gap s2 from s1 = 10 apart
    gap s3 from s1, s2 = 10 apart
    gap s4 from s1, s2, s3 = 10 apart
    gap s5 from s1, s2, s3, s4 = 10 apart
    gap s6 from s1, s2, s3, s4, s5 = 10 apart
    gap s7 from s1, s2, s3, s4, s5, s6 = 10 apart
    gap s8 from s1, s2, s3, s4, s5, s6, s7 = 10 apart

- Right: either leave out `s8 on page`, or say that the effort ran out. NOTES.md allows the extra pairing, but README.md says that when a design takes more searching than `--effort` allows, "the report then says so".
- Did: `these can't all be met:` lists 37 pairings and gaps, with `s8 on page needs 3` among them, and nothing mentions the effort. `--effort 200000` lists the other 36, and so doesn't blame page at all.

### For the owner to decide

Each was tried, and does what README.md or NOTES.md says.

- **Is the usual effort enough for a chart's colors?** Bug 1's design without x, y and z can work, but is withheld after 0.1 s. `--effort 100000` makes it in 0.4 s.
- **Should a withheld theme take its earlier files with it?** If it's the `system` statement's usual theme, the run removes system.css, which every page loads. A site that's served from that folder, or a build that ignores exit code 1, then has no colors.
- **Should a visitor who wants dark and more contrast get a light theme?** They do without `dark-contrast`, as in examples/harbor.design, where their page is #ffffff. This is an open question in NOTES.md.
- **Should a run warn before it undoes your changes?** It silently drops a line that was added to themes.css, and takes color-themes from mode 700 back to 755.
- **Should U+2028, U+0085 or a form feed end a comment?** They don't, so a `pair` after one is silently ignored, though some editors show it on a line of its own.

### What was tried

- The 23 cases of examples.jsonl and ticket.jsonl all pass.
- 2,000 random designs with pins, gaps and a `system` statement agree with a separate search of every choice, on which themes are withheld and on the closest shades. The style sheets and app files agree, each of the four kinds of visitor gets the right whole theme, the report's counts are right, and the statement changes no other theme file. No browser was at hand, so the cascade was a model.
- All 101 shades of about 18,000 house colors, with the edges of sRGB among them, have the tone that they're named for.
- About 90 odd statements and formulas: broken `system` lines, decimal commas, keywords as names, other encodings, precedence, undefined numbers and deep nesting.
- The output folder: links, a pipe, a name that isn't UTF-8, a hand-made system.css, the design or another output folder inside it, a list of generated files that's cut short, 60 runs at once, and 169 runs killed at random moments.
- Size: 10,000 roles in two themes take 2 s. The slowest at the usual effort was 30 s, for 400 roles with hundreds of conflicts, four themes and 101 shades.
