# Reviews

## 2027-01-09, at 1a44f6d
No bug found.

### For the owner to decide
README.md or NOTES.md names each of these gaps, and each could mislead an operator. Every input is
examples/paranal.json with the changes given.

1. **In almost still air, a good current setting can be given up with no warning.** The simulation
   starts it from a flat mirror, though the real loop settled long ago. Take magnitude 15, every wind
   at 0.2 m/s, speeds of 250 and 500, gains of 0.1, 0.2 and 0.4, and a current setting of 100 Hz and
   0.015. The report says to run at 250 Hz and 0.1, for 228 nm, and that the current setting leaves
   307 nm. It has no caution about settling. With `--seconds 20` it keeps the current setting, at 203 nm
   against 226. So the operator would spoil an exposure for a blurrier image. The ticket asks for a
   listed setting's numbers and today's cautions, so the program obeys it. Should the report warn when
   the current setting hasn't settled?
2. **A starved current setting gets a flattering blur.** Take magnitude 18, no read noise, speeds of
   20 and 40, and a current setting of 2000 Hz and 0.01, which is 0.02 photons a frame. The report
   advises 727 nm, and says that the current setting leaves 510 nm. It does say that the loop can't
   stay, but only README.md says not to trust the 510. Should that number be marked, or left out? This
   is NOTES.md's second open question.
3. **A setting within 5% isn't kept if it fails the stability check or lacks photons.** Take magnitude
   8, speeds of 250 and 500, and a current setting of 500 Hz and 0.85. It leaves 156 nm against the
   best's 151, and the report advises a change and says why. The ticket's words alone would keep it,
   but SPEC.md never lets such a gain be recommended, so I think the program is right. This is
   NOTES.md's first open question.

### Tried
- 3,000 random nights, a third of them with values at the ends of the ranges. Each was run without
  `current`, with it, and with that setting listed and the stars reversed. None panicked. The numbers
  matched, the parts added up, the 5% rule and the exit codes held, and only the expected lines changed.
- About 40 mistakes in `current`, the file and the options, such as nulls, repeated keys, near misses
  of a star's name, and a file that's cut short or given twice. Each exited with 2. Those in `current`
  named it, except that a bare `NaN`, which isn't JSON, gets a byte position.
- A link, a pipe, a folder, the report piped back in, and a closed or full output.
- Stars upwind, downwind and to each side of the target, under one layer with three wind directions.
  The upwind star lowered the lag, the downwind one lost most, and the two sides agreed.
- Ten seeds. The verdict changed with the seed for a current setting that's right at 5%, and not for
  one that's further off.
- Large inputs, on four cores: 20 stars that tie (4 s), a current speed of 100,000 Hz (7 s), 100
  layers (18 s), and 128 lenslets across with a mirror to match (78 s).

### What the claims permit
In a scratch copy, all 108 claims were still proved with these four slips planted together. The tests
failed on that copy, and the committed program has none of them.
- The first line gives twice the best gain.
- The first line keeps the wrong star.
- A setting that's kept when no listed one can be recommended exits with 1.
- `--seed` is ignored.
