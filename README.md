# mirrortune

mirrortune tells a telescope's operator how to set its adaptive optics for tonight.

Moving air blurs a telescope's image. Adaptive optics takes out much of that blur with a loop: a sensor
measures the light of a guide star, and a flexible mirror is bent to cancel what it finds, hundreds of
times a second. A fast, forceful loop keeps up with the wind, but it also copies the sensor's noise
onto the mirror. You describe the night and the instrument in a file. mirrortune simulates each setting
of the loop in the same air, recommends one, and says what causes the blur that's left. It can also
choose among several guide stars, and say whether the setting that's running now can stay.

## The words that it uses
- The **target** is what the telescope is observing. The **guide star** is the target or a star near it.
- A **lenslet** is one of the sensor's small lenses. Each measures the slope of the light across its own
  square of the telescope's opening, and needs enough photons to do so.
- An **actuator** pushes or pulls one point of the mirror. Its **travel** is how far it can move, and a
  dead one doesn't move at all.
- A **frame** is one measurement. The loop's **speed** is the number of frames in a second, in Hz, and
  its **delay** is how many frames pass before a measurement shapes the mirror.
- The **gain** is the share of the measured error that each correction removes. If it's too high for
  the delay, the loop runs away, swinging without end. The **stability check** refuses gains above 80%
  of the one at which that starts.
- A **setting** is a speed and a gain, on one guide star.
- **Blur** is the error that's left in the light's wavefront, as a root mean square (rms) in nanometers.
  Lower is better.
- The **Strehl ratio** is the image's peak brightness, as a share of a perfect image's. Higher is
  better, and 1 is perfect.

## Running it
From the top of the project, build the program and give it a night's file:

    stet build -o tmp/mirrortune
    tmp/mirrortune examples/paranal.json

That prints:

    Run the loop at 1000 Hz with a gain of 0.2.

    That leaves 182 nm rms of the air's 925 nm, for a Strehl ratio of 0.76 at 2200 nm.
      lag             71 nm  15%  ########
      noise           93 nm  26%  #############
      mirror detail  140 nm  59%  ##############################

    The best gain at each speed (photons for each lenslet and frame, blur in nm rms):
      Hz  photons  gain  blur  lag  noise  detail  Strehl
     100    118.9   0.6   336  299     62     140    0.40
     250     47.5   0.5   207  128     84     140    0.70
     500     23.8  0.35   186   84     89     140    0.75
    1000     11.9   0.2   182   71     93     140    0.76  <- best
    2000      5.9   0.1   187   69    103     140    0.75

    With a delay of 2 frames, the loop runs away at a gain of 1, and gains up to 0.8 pass the check.
    Gains that fail it weren't tried: 0.9, 1, 1.2, 1.4, 1.6.
    Dead actuators or limited travel raise the mirror's detail from 137 to 140 nm.

    Simulated 2 s with seed 1: r0 is 12.6 cm, and the sensor has 204 lit lenslets.

The first line is the advice. [Reading the report](#reading-the-report) explains the rest.

`--seed N` chooses other air and noise, `--seconds N` simulates for that long in place of 2 s, and
`--all` lists every setting that was tried. The file `-` is standard input.

The program exits with 0 if it recommends or keeps a setting. It exits with 1 if no setting is stable,
has enough photons and beats leaving the mirror flat. It exits with 2 for a mistake in the input, and
with 3 if it couldn't write its output.

On four cores, the example takes about a second. With 40 lenslets across and a mirror to match it
takes 7 s, and with 128, the most allowed, it takes two minutes and 700 MB. A mirror that's far finer
than its sensor takes much longer: 129 actuators across with one lenslet need a quarter of an hour and
2.6 GB.

## The night's file
The file is JSON. Start from a copy of [examples/paranal.json](examples/paranal.json), which guides on
the target, or of [examples/neighbors.json](examples/neighbors.json), which has a choice of stars. A
field without a default is required, and a file has either `guide_star` or `guide_stars`.

| Section | Field | Default | Meaning |
|-|-|-|-|
| `telescope` | `diameter_m` | | The diameter of the opening |
| | `obstruction_m` | 0 | The diameter of the central shadow |
| | `science_wavelength_nm` | 2200 | The wavelength that the Strehl ratio is given for |
| `atmosphere` | `seeing_arcsec` | | The turbulence's strength, at 500 nm along the line of sight |
| | `outer_scale_m` | 25 | The size of the largest eddies |
| | `layers` | | Each has a relative `weight`, a `wind_m_s`, and the bearing that it blows `toward_deg`. With `guide_stars`, each also needs a `height_m`, its distance along the line of sight, from 0 to 100,000 |
| `guide_star` | `magnitude` | | Its brightness in the R band. This star is the target itself, so heights have no effect |
| or `guide_stars`, a list of 1 to 20 | `name` | | 1 to 40 printable ASCII characters, and no two alike |
| | `magnitude` | | Its brightness in the R band |
| | `offset_arcsec` | | Its distance from the target, from 0 to 600 |
| | `toward_deg` | | The bearing from the target to the star, clockwise from north as a wind's is |
| `sensor` | `lenslets_across` | | The size of a square Shack-Hartmann grid. Lenslets that are at least half lit are used, and there has to be one |
| | `throughput` | 0.3 | The share of the star's light that's detected |
| | `read_noise_e` | 0 | The detector's noise, in electrons for each pixel and frame |
| | `min_photons` | 1 | The least that a fully lit lenslet must detect in a frame, from 0 to 1000 |
| `mirror` | `actuators_across` | | The size of a square grid from rim to rim, which needn't match the sensor's |
| | `travel_um` | | How far the surface can move to either side of flat |
| | `dead` | none | The actuators that are stuck at flat. Each has a `row` and a `column`, from 1 at the northwest corner |
| `loop` | `delay_frames` | | The delay, which includes the exposure, so it's at least 1. With 2, what's measured during frame 10 first shapes the mirror during frame 12 |
| | `speeds_hz` | | The speeds to try |
| | `gains` | 0.01 to 1.6 | The gains to try |
| | `current` | none | The `speed_hz` and `gain` that are running now. With `guide_stars` it also needs `star`, which is exactly a listed star's name. With `guide_star` it can't have one |

## Reading the report
Below the advice comes the blur that it leaves on the target, divided among its causes. The parts add
up as squares, and the percents are shares of that sum.
- **Mirror detail** is what this mirror and sensor would leave on the target with no lag and no noise.
- **Noise** is what photon and read noise add to the blur of the same loop without them.
- **Star offset** is how far what remains exceeds the blur of the same noiseless loop guided on the
  target itself, or 0 if it doesn't. It's only shown with `guide_stars`.
- **Lag** is the rest. It comes from the delay, the length of a frame and a gentle gain.

The table compares the listed settings, and marks the sharpest as the best if it beats a flat mirror.
The lines below it say what wasn't tried, and where a better setting may have been missed. A listed
gain isn't tried if it fails the stability check. A listed speed isn't tried if it's above the star's
top speed, which is the highest whole number of Hz at which the table's photon count, before rounding,
is at least `min_photons`. With a `min_photons` of 0 there's no top speed.

The last line gives the run's length and seed. Its r0 is the width over which the air leaves the light
nearly undisturbed, so a smaller r0 means worse air.

### With a choice of stars
A neighbor's light crosses different air from the target's, so the brightest star isn't always the
best. List the candidates in `guide_stars`, and give each layer a height, as the second example does:

    tmp/mirrortune examples/neighbors.json

That prints:

    Guide on B, and run the loop at 1000 Hz with a gain of 0.1.

    That leaves 299 nm rms of the air's 925 nm, for a Strehl ratio of 0.48 at 2200 nm.
      lag            129 nm  19%  ##########
      noise           61 nm   4%  ##
      star offset    223 nm  55%  ############################
      mirror detail  140 nm  22%  ###########

    The best setting for each star (photons for each lenslet and frame, blur in nm rms):
    star    Hz  photons  gain  blur  lag  noise  offset  detail  Strehl
    B     1000     11.9   0.1   299  129     61     223     140    0.48  <- best
    C      250      3.0  0.15   363  244    229       0     140    0.34
    A     1000    188.4   0.6   555   28     49     535     140    0.08

    With a delay of 2 frames, the loop runs away at a gain of 1, and gains up to 0.8 pass the check.
    Gains that fail it weren't tried: 0.9.
    The sensor's least photon count is 1, which C gives up to 750 Hz. Faster speeds weren't tried: 1000.
    The sensor's least photon count is 1, which D gives up to 47 Hz. Faster speeds weren't tried: 250, 500, 1000.
    Dead actuators or limited travel raise the mirror's detail from 137 to 140 nm.
    The best speed is the highest that was tried, so a higher one may do better.

    Simulated 2 s with seed 1: r0 is 12.6 cm, and the sensor has 204 lit lenslets.

The cautions about speed and gain are for the best star. With `--all`, the table has every setting,
star by star. Each star takes about as long as a run with `guide_star`, and measuring their offsets
takes as long as one more.

### With a current setting
Changing the star, speed or gain means stopping the loop, which spoils the exposure. So say what's
running now, in the file's `loop`:

    "current": { "speed_hz": 500, "gain": 0.35 }

With that line, the first example begins:

    Keep the loop at 500 Hz with a gain of 0.35.

    That leaves 186 nm rms of the air's 925 nm, for a Strehl ratio of 0.75 at 2200 nm.

The current setting needn't be listed, and is always simulated. It's kept if its rms blur, before
rounding, is at most 5% above the best's, or if there's no best. So the advice isn't always the sharpest
setting. But it's never kept if its gain fails the stability check, its star is too faint for its speed,
or it does no better than a flat mirror. If its blur alone would have kept it, the report says why it
can't stay.

If it's kept, the blur, the Strehl ratio and the parts are its own. With `guide_stars`, the first line
is then like `Keep guiding on B, with the loop at 500 Hz and a gain of 0.2.` If it isn't kept, the
advice and the exit code are the same as without `current`, and a line such as `The current setting
leaves 236 nm rms.` comes below the table. Either way, the table, its `<- best` and the lines from the
one about the delay onward are about the listed settings alone.

## How far to trust a run
**The simulation is kinder than the sky.** Each layer of air is frozen von Kármán turbulence, the sensor
is linear with Gaussian centroid noise, and the loop is a pseudo-open-loop integrator. There's no sky
background, scintillation or vibration. So expect a real telescope to do somewhat worse, above all with
only a few photons for each lenslet and frame.

**A run is one short stretch of air.** A longer run (`--seconds`) or other seeds (`--seed`) show how
much of its answer is luck. That can be a lot when travel is short. With a seeing of 1.2 and a travel of
2, the first example promises a Strehl ratio of 0.58. It's 0.34 with `--seed 9`, and 0.51 with
`--seconds 60`. The advised setting is the same in all three, and the report gives no warning.

**A slow loop needs time to settle.** Every setting starts from a flat mirror, and is judged after the
same first quarter of the run. So in almost still air, a gentle gain can lose unfairly. The report says
if the best or the current setting hasn't settled, but not if a listed one that loses to the best
hasn't. The remedy is a longer run.

**An upwind star's advantage rests on the stated winds being right.** Such a star sees the air before
the target does, so it may lower the lag and even beat a star on the target.

The report has three warnings of a number that can't be trusted. None of them changes the advice or the
exit code.

    The high air moves too little in this run, so the stars' order may be luck. Raise --seconds to 15.

This follows the other cautions if the table has two or more different stars, and the high wind times
the run's seconds is under 30 m. The high wind is the mean of the layers' wind speeds, each counted by
its weight times its height. The number is the least whole number of seconds that reaches 30 m. If even
3600 doesn't, the second sentence is `Try other seeds.` There's no such line if every layer's weight
times height is 0. Close stars can still swap places when there's no warning.

    The run is too short for the current setting to settle, so its blur may be wrong. Raise --seconds.

This comes if the current setting passes the stability check and has the photons, but hasn't settled,
whether or not it's kept. The best setting has its own line about settling, so a report may have both.

    The current setting has too few photons, so expect more blur than that.

This comes whenever the current star is too faint for the current speed, whatever the gain and the
blur. The simulated sensor works however few photons it gets, so it flatters such a loop. Either line
about the current setting comes just before the one about the delay.

## What's proved, and what's only tested
The compiler proves these rules, for every night that the file allows and every run that finishes:
- **The mirror.** The listed actuators are dead, and no others. A dead actuator stays flat, and no
  actuator goes beyond its travel.
- **The delay.** The mirror stays flat until the first measurement is `delay_frames` old. From then on,
  each frame's correction uses just the measurement of that age, and nothing newer affects it.
- **What's tried.** Each star is tried once at every listed speed that it has the photons for, with
  every listed gain that passes the stability check. The only other setting tried is the current one.
- **Each setting's blur.** It comes from a loop with that star, speed and gain, which starts flat, gets
  each frame's reading in turn, and has the file's delay, travel and dead actuators. It doesn't depend
  on which other settings or stars are listed, or on their order.
- **A star on the target** has no offset in its blur, and gets the blurs of a `guide_star` of its
  magnitude.
- **The photons.** A star is never recommended or kept at a speed that gives a fully lit lenslet
  fewer than `min_photons`. Working out how many it detects in a second is only tested.
- **Stability.** A gain that's recommended or kept passes the check for the file's delay. The check
  passes gains up to 80% of the one at which the textbook says that the loop runs away. That limit may
  be up to a thousandth lower, or 1e-9 higher.
- **The choice.** The best is the sharpest listed star and setting that was tried, and there's a best
  just if that beats a flat mirror. A tie goes to the star listed first, then the lower speed and then
  the lower gain.
- **The current setting.** It gets the blur and parts that it would if it were listed. It's kept just
  if it passes the stability check, has the photons, beats a flat mirror and is at most 5% blurrier
  than the best, if there is one. So it's always kept if it is the best.
- **The warnings.** If the current setting lacks photons, the report says so. If it has them and passes
  the stability check, but hasn't settled, the report says that. Running for the seconds that are worked
  out for the warning about the high air takes that warning away. Working out how far the high air
  moves, and whether a loop has settled, is only tested.
- **The blur's parts.** The squares of lag, noise, offset and detail add up to the square of the blur,
  and their percents add up to 100. Noise and offset are as [defined above](#reading-the-report).
- **The report.** It's made from the night that was read and the options that were given, and nothing
  else goes to standard output but the help. Its first line is about the current setting if that's
  kept, or else about the best, or else it says that there's no recommendation. That line's words and
  numbers are only tested, as is every other number that's printed.
- **The exit code.** It's 3 just if the report or the help couldn't be written. Once the options are
  accepted, a run ends without a report only if its file can't be read, is refused or lights no
  lenslet, and then it's 2. After a report, it's 0 if there's a best, and 1 if there's neither a best
  nor a `current`. With a `current` and no best, the choice between 0 and 1 is only tested.

Every run checks that no part of the blur is negative, that every correction is a number, and that no
sample of the blur is left out. It stops with a panic if one of those fails.

The rest is only tested:
- Tests show that the simulated loop settles below the textbook's runaway gain and runs away above it,
  at every allowed delay.
- The proofs' own loop, in [src/plain_trial.stet](src/plain_trial.stet), shares some code with the
  simulation: where a star's light crosses each layer, what the sensor reads from the air, and the blur
  that a mirror's shape leaves. That code is tested against a separate model and a classic integrator.
- Tests check the moments at which blur is sampled, and the blurs of a flat mirror and of one with no
  lag or noise. The choice, and the split between lag and detail, rest on those.
- The physics is tested against the laws of Kolmogorov and von Kármán, and against the textbook's
  fitting error and noise formulas. It hasn't been compared with a real telescope.
- Tests check how the file and the options are read, that `--seed` and `--seconds` take effect, that a
  seed repeats, and that the layers' heights have no effect with `guide_star`.
- Tests check the report's wording, order and cautions, and scripts run the examples above and
  variations of them.
- Tests check that the warning about the high air is given when it's due, and that the two about the
  current setting are given only when they are.
- Tests check that `current` leaves the table and the listed settings' lines alone, and which reason is
  given when it can't stay.
- Runs finish without a panic on nights at the ends of the ranges, and at the largest size. The largest
  with 20 stars is [slow/most_stars.sh](slow/most_stars.sh), which is run by hand.

The proofs take the standard library's claims as given, and that work on several cores has a plain
loop's result. `stet prove --list-claims` lists the claims, and `stet test --scripts` runs the tests.
[NOTES.md](NOTES.md) has the program's finer rules.
