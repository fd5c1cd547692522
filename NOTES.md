# Notes

## Open questions about the spec
- **Who supplies the formula?** We take it that the team does, as arithmetic in the design file. None is built in.
- **What does "close" mean when roles compete?** We minimize the sum of the squared distances, in tones, from the preferred shades. So two roles move a little rather than one a lot, and a background may move too unless it's pinned.
- **Which apps?** Android and Apple's platforms.
- **What becomes of the files from an earlier run, when their theme is now withheld?** They're removed, since they may break the pairings that are declared now.

## Rules that must always hold
1. In a theme that's written, every pairing has the contrast that we asked for, measured on the very colors in the files.
2. A color that we pinned is never changed.
3. Every file gives the same value for a role in a theme, even after a run that was cut short.
4. A theme that can't work is left out of every file, and we're told which roles are at fault. The other themes are still written.
5. A role gets a shade of its own color, and doesn't leave the shade that we prefer without need.
6. A run never destroys a file that we put there ourselves.
