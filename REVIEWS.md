# Reviews

## 2027-01-09, at 1a44f6d
No bug found.

### For the owner to decide
README.md or NOTES.md names each of these gaps, and each could mislead an operator. Every input is
examples/paranal.json with the changes given.

1. **In almost still air, a good current setting can be given up with no warning.** The simulation
   starts it from a flat mirror, though the real loop settled long ago. Take magnitude 15, every wind
   at 0.2 m/s, speeds of 250 and 500, gains of 0.1, 0.2 and 0.4, and a current setting of 100 Hz and
   0.015. The report says to run at 250 Hz and 0.1, for 228 nm, and that the current setting leaves
   307 nm. It has no caution about settling. With `--seconds 20` it keeps the current setting, at 203 nm
   against 226. So the operator would spoil an exposure for a blurrier image. The ticket asks for a
   listed setting's numbers and today's cautions, so the program obeys it. Should the report warn when
   the current setting hasn't settled?
2. **A starved current setting gets a flattering blur.** Take magnitude 18, no read noise, speeds of
   20 and 40, and a current setting of 2000 Hz and 0.01, which is 0.02 photons a frame. The report
   advises 727 nm, and says that the current setting leaves 510 nm. It does say that the loop can't
   stay, but only README.md says not to trust the 510. Should that number be marked, or left out? This
   is NOTES.md's second open question.
3. **A setting within 5% isn't kept if it fails the stability check or lacks photons.** Take magnitude
   8, speeds of 250 and 500, and a current setting of 500 Hz and 0.85. It leaves 156 nm against the
   best's 151, and the report advises a change and says why. The ticket's words alone would keep it,
   but SPEC.md never lets such a gain be recommended, so I think the program is right. This is
   NOTES.md's first open question.

### Tried
- 3,000 random nights, a third of them with values at the ends of the ranges. Each was run without
  `current`, with it, and with that setting listed and the stars reversed. None panicked. The numbers
  matched, the parts added up, the 5% rule and the exit codes held, and only the expected lines changed.
- About 40 mistakes in `current`, the file and the options, such as nulls, repeated keys, near misses
  of a star's name, and a file that's cut short or given twice. Each exited with 2. Those in `current`
  named it, except that a bare `NaN`, which isn't JSON, gets a byte position.
- A link, a pipe, a folder, the report piped back in, and a closed or full output.
- Stars upwind, downwind and to each side of the target, under one layer with three wind directions.
  The upwind star lowered the lag, the downwind one lost most, and the two sides agreed.
- Ten seeds. The verdict changed with the seed for a current setting that's right at 5%, and not for
  one that's further off.
- Large inputs, on four cores: 20 stars that tie (4 s), a current speed of 100,000 Hz (7 s), 100
  layers (18 s), and 128 lenslets across with a mirror to match (78 s).

### What the claims permit
In a scratch copy, all 108 claims were still proved with these four slips planted together. The tests
failed on that copy, and the committed program has none of them.
- The first line gives twice the best gain.
- The first line keeps the wrong star.
- A setting that's kept when no listed one can be recommended exits with 1.
- `--seed` is ignored.

## 2027-01-09, at 7c3cb4c
No bug found. This second review looked at the physics, the instrument's layout, and how far one run
can be trusted.

### For the owner to decide
All three come from judging on 1.5 s of one seed's air. The program keeps its rules for that air, but
the report doesn't say how much is luck. README.md only advises a longer run for a gentle gain that
hasn't settled. Should the default run be longer, or should the report or README.md warn of these?

1. **In light wind, the default run can advise the wrong star.** Take examples/neighbors.json with
   every wind at 2 m/s, a speed of 500, and gains of 0.1 and 0.3. List two stars of magnitude 10: A at
   20 arcseconds toward 0°, and B at 25 toward 90°. The current setting is A, 500 Hz and 0.3. The report
   says to change to B, for 372 nm against 425, with no caution about the run's length. With
   `--seconds 300` it keeps A, at 379 nm against B's 439. So the operator would spoil an exposure for a
   blurrier image. Of seeds 1 to 40, four advise the change, and the default is one of them. None does
   with `--seconds 20`, or with the example's own winds.
2. **When travel is short, the promised blur depends much on the seed.** Take examples/paranal.json
   with a seeing of 1.2 and a travel of 2. The default run promises 259 nm and a Strehl ratio of 0.58,
   and `--seed 9` promises 366 nm and 0.34. With `--seconds 60` it's 288 nm and 0.51. The advised
   setting is the same in all three.
3. **A loop that does harm can be kept.** Take examples/paranal.json with magnitude 19, so that no
   listed speed has the photons, and a current setting of 10 Hz and 0.05. It's kept, at 904 nm against a
   flat mirror's 925, and the exit code is 0. With `--seconds 60` it leaves 1180 nm against 1172, and
   the exit code is 1. Of seeds 1 to 10, six keep it in the default run and none in the long one. This
   matters least, since the image is poor either way.

### Tried
- A separate model, which integrates the air's spectrum through the loop's frequency response, on 14
  setups with eight seeds each. They spanned openings of 0.1 to 39 m, outer scales of 1 to 1000 m,
  delays of 1 to 100 and offsets of 1 to 600 arcseconds. The flat blur, lag and offset agreed to about
  10%, except for the lag with an outer scale of 1 m (21 nm against the model's 26). With a delay of 1,
  the noise followed the textbook's law for gains of 0.1 to 1.6 and for two magnitudes.
- Sweeps of 2 to 49 actuators, 1 to 64 lenslets, obstructions up to 90%, travel from 0 to 1000, and a
  dead actuator at a corner, at each rim and in the shadow. With all dead or no travel, it exits with 1.
- About 2,000 random nights with slow loops and coarse instruments. None panicked. Each of the 631 that
  kept the current setting was run again for 40 s. Eight of those then left over 20% more blur than the
  best, and one no longer beat a flat mirror.
- A byte order mark, CRLF, UTF-16, escaped keys, `500.0` and `5e2` as speeds, numbers that overflow,
  nulls in fields with defaults, a file name that isn't UTF-8, and seeds at the ends of their range.
  Each was read properly or exited with 2.
- Stars whose names look like the report's own text, such as `<- best`, `this star`, `1000` and spaces.
- One, three and four cores gave the same report. So did `stet build` and `stet release`, with options
  before and after the file, a link and standard input.
- Long lists and runs: 1,600 gains (10 s), 100 speeds (11 s), 100,000 repeats of a speed, a gain and a
  dead actuator (under 1 s), and `--seconds 3600` at 100 Hz (11 s, with no growth in memory).
