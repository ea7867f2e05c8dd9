# Notes

## Open questions about the spec
None.

## Rules that must always hold
1. A correction uses only measurements that are at least the stated number of frames old.
2. A dead actuator never moves, and no actuator goes beyond its travel.
3. A setting may be advised, whether it's new or kept, only if its gain passes the delay stability
   check, its star gives a lenslet at least `min_photons` at its speed, and it beats a flat mirror. The
   best is the sharpest such setting among all the listed stars, speeds and gains. The advice is to
   keep the current setting if that may be advised and its rms blur is at most 5% above the best's, or
   there's no best. Otherwise the advice is the best.
4. A setting's numbers don't depend on what else is listed or current, on the order of the lists, or on
   whether it's listed or current itself. A star on the target gets those of a `guide_star` of its
   magnitude.
5. Lag, noise, offset and detail add up to the blur that's left, and none is negative.
6. The same file and seed give the same answer.
7. A table with two or more stars gets the warning about the high air just if that moves less than
   30 m in the run. Running again for the seconds that the warning names takes it away.
8. A current setting that lacks photons, or is stable and hasn't settled, never goes without a warning.

## Other rules
These are the ones that neither SPEC.md nor README.md gives.

### The file
- An unknown name or a null is refused, and so is a number outside the wide ranges in src/night.stet,
  src/mirror.stet and src/stability.stet, even a height that has no effect.
- Speeds and gains may be repeated, and in any order.
- Stars' names are compared exactly, so "a", "A" and "A " are three names. A space is printable.

### The simulation
- With a delay of d frames, the loop runs away from a gain of 2 sin(π / (4d − 2)). The stability check's
  80% of that is rounded down to thousandths. The margin allows for a sensor that reads too strongly by
  anything less than 25%.
- A setting's blur is the mean of 256 snapshots. Every star gets the same random draws for its noise.
- A loop hasn't settled if a thousandth of the flat start's error is left at some time after the run's
  first quarter.
- A dead actuator's neighbors aren't driven harder to make up for it, or for one that's at the end of
  its travel.
- The one mirror corrects tilt too, out of the same travel.

### The blur's parts
- Dead actuators, running out of travel and what the sensor is too coarse to read all count as the
  mirror's detail.
- If a loop leaves less blur, apart from noise and offset, than an instant one on the target would,
  its lag is 0 and its detail is that smaller blur. That happens when it averages away a coarse
  sensor's false slopes.
- Noise that drives actuators to the end of their travel counts as noise. If a loop happens to leave
  less blur with noise than without, its noise is 0, and the other parts share that smaller blur.
- Percents are rounded at the boundaries between the rows.

### The report
- The 5% is judged exactly, on the mean squares in whole nm² that every blur is kept in.
- If no gain passes and every star is too faint for every speed too, the first line blames the gains.
- A star that's too faint for every speed has no row in the table. Stars that tie in the table are in
  the file's order.
- The line on why the current setting can't stay comes just before the one with its blur. It gives one
  reason: the gain, or else the photons, or else the flat mirror.
- Each star that loses a speed gets its own line about photons, in the file's order. Its top speed is
  given as 0 Hz if even 1 Hz has too few photons.
- The line on dead actuators and travel is about the target, whichever star is chosen.
- Speeds and gains get cautions by one rule. If two or more different values were listed, the report
  says that a lower one may do better if the best is the lowest tried. It says that a higher one may if
  the best is the highest tried and is below its limit, which is the top speed of the best's star or
  the highest gain that passes. So a lone survivor can get both.
- If no listed setting beats a flat mirror, the caution about settling comes if one that hasn't settled
  would beat it on noise, offset and detail alone.
- The high air's 30 m is judged exactly, on the decimals that were written, so 0.3 m/s needs 100 s.
  Stars with different names are different stars, and the warning comes even if nothing is recommended.
