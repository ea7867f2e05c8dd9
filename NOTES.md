# Notes

## Open questions about the spec
None.

## Rules that must always hold
1. A correction uses only measurements that are at least the stated number of frames old.
2. A dead actuator never moves.
3. No actuator goes beyond its travel.
4. A gain that fails the delay stability check is never recommended or kept.
5. A speed at which a star gives a lenslet fewer photons than the sensor's least is never recommended
   or kept with that star.
6. Each star is tried at every listed speed that it has the photons for, with every listed gain that
   passes. The recommendation is the sharpest of all those, unless the current setting is kept. Either
   way, the advice is better than leaving the mirror flat.
7. Lag, noise, offset and detail add up to the blur that's left, and none is negative.
8. The same file and seed give the same answer.
9. A star's numbers don't depend on which other stars are listed, or on their order.
10. A star on the target gets exactly the numbers of a `guide_star` of its magnitude. The report on a
    `guide_star` doesn't depend on the layers' heights, and has no star's name or offset in it.
11. A current setting that rules 4 to 6 allow is kept just if its rms blur is at most 5% above that of
    the best listed setting, or no listed setting beats a flat mirror.
12. The current setting's numbers are exactly those that it would get if it were listed.
13. The table and the lines about the listed settings don't depend on `current`, and the report on a
    file without `current` says nothing of it.
14. A table with two or more stars gets the warning about the high air just if that moves less than
    30 m in the run. Running again for the seconds that the warning names takes it away.
15. A current setting that lacks photons, or is stable and hasn't settled, never goes without a
    warning.

## Other rules
- A measurement's age is counted by frame number. With a delay of 2, what the sensor collects during
  frame 10 first shapes the mirror during frame 12. So the delay includes the exposure, and 0 is
  refused, since a frame can't be corrected before it has been measured.
- With a delay of d frames, the loop swings without end from a gain of 2 sin(π / (4d − 2)). A gain
  passes the delay stability check if it's at most 80% of that, rounded down to thousandths. The
  margin allows for a sensor that reads too strongly by anything less than 25%.
- Speeds and gains may be in any order, and one that's repeated is tried once. A tie goes to the
  star listed first, then the lower speed, and then the lower gain.
- Stars' names are compared exactly, so "a", "A" and "A " are three names. A space is printable.
- With `guide_stars`, even a layer whose weight is 0 needs a height. With `guide_star`, a height that's
  out of range is still refused.
- Each star that loses a speed gets its own line about photons, in the file's order. One that loses
  them all has no row in the table. Stars that tie in the table are in the file's order.
- A listed gain that fails the stability check isn't simulated. The current setting always is, and its
  blur is given even if it's unstable, short of photons or no better than flat.
- The 5% is judged exactly, on the mean squares in whole nm² that every blur is kept in.
- The line on why the current setting can't be kept comes just before the one with its blur, and only
  if that blur alone would have kept it. It gives one reason: the gain, or else the photons, or else
  the flat mirror.
- The top speed is given as 0 Hz if even 1 Hz has too few photons.
- If no gain passes and every star is too faint for every speed too, the first line blames the gains.
- The mirror starts flat. Every setting is judged after the same first quarter of the run, settled or
  not, and its blur is the mean of 256 snapshots from the rest. Every setting meets the same air,
  and every star gets the same random draws for its noise.
- Speeds and gains get cautions by one rule. If two or more different values were listed, the report
  says that a lower one may do better if the best is the lowest tried. It says that a higher one may if
  the best is the highest tried and is below its limit, which is the top speed or the highest gain that
  passes. So a lone survivor can get both. The speeds that were tried and the top speed are those of
  the best listed setting's star, even if the current setting is kept.
- It also says if the best setting is too slow to settle in the run, which means that a thousandth of
  the flat start's error is left at some time after the first quarter. If no listed setting beats a
  flat mirror, it says that of any whose noise, offset and detail alone would. The current setting
  is judged by the same thousandth, and has its own line, so a report may have both.
- The 30 m is judged exactly, on the decimals that were written, so 0.3 m/s needs 100 s. Stars with
  different names are different stars, and the warning comes even if nothing is recommended.
- Dead actuators, running out of travel and what the sensor is too coarse to read all count as the
  mirror's detail. The remark on dead actuators and travel is about the target, whichever star is chosen.
- A mirror that's far finer than its sensor is simulated, however long that takes.
- A dead actuator is stuck at flat. Its neighbors aren't driven harder to make up for it, or for one
  that's at the end of its travel.
- The one mirror corrects tilt too, out of the same travel.
- If a loop leaves less blur, apart from noise and offset, than an instant one on the target would,
  its lag is 0 and its detail is that smaller blur. That happens when it averages away a coarse
  sensor's false slopes.
- Noise that drives actuators to the end of their travel counts as noise. If a loop happens to leave
  less blur with noise than without, its noise is 0, and the other parts share that smaller blur.
- Percents are rounded at the boundaries between the rows, so that they add up to 100.
- An unknown name or a null in the file is refused, and so is a number outside the wide ranges in
  src/night.stet, src/mirror.stet and src/stability.stet. So is an opening that half lights no
  lenslet.
