# mirrortune

Recommends a loop speed and gain for a telescope's adaptive optics, for tonight's wind and guide
star. It blows seeded layers of turbulence past the telescope, measures their slopes with photon
noise, and bends the mirror in a delayed feedback loop, once for each setting. Then it divides the
blur that's left among lag, noise and the mirror's limited detail. Given several stars near the
target, it [chooses the star too](#choosing-a-guide-star). Given the setting that's running
now, it [says when that can stay](#keeping-the-current-setting). It also
[warns of some numbers that can't be trusted](#how-far-to-trust-a-run).

    stet build -o tmp/mirrortune
    tmp/mirrortune examples/paranal.json

That prints:

    Run the loop at 1000 Hz with a gain of 0.2.

    That leaves 182 nm rms of the air's 925 nm, for a Strehl ratio of 0.76 at 2200 nm.
      lag             71 nm  15%  ########
      noise           93 nm  26%  #############
      mirror detail  140 nm  59%  ##############################

    The best gain at each speed (photons for each lenslet and frame, blur in nm rms):
      Hz  photons  gain  blur  lag  noise  detail  Strehl
     100    118.9   0.6   336  299     62     140    0.40
     250     47.5   0.5   207  128     84     140    0.70
     500     23.8  0.35   186   84     89     140    0.75
    1000     11.9   0.2   182   71     93     140    0.76  <- best
    2000      5.9   0.1   187   69    103     140    0.75

    With a delay of 2 frames, the loop runs away at a gain of 1, and gains up to 0.8 pass the check.
    Gains that fail it weren't tried: 0.9, 1, 1.2, 1.4, 1.6.
    Dead actuators or limited travel raise the mirror's detail from 137 to 140 nm.

    Simulated 2 s with seed 1: r0 is 12.6 cm, and the sensor has 204 lit lenslets.

`--seed N` chooses other air and noise, `--seconds N` simulates for longer than 2 s, and `--all`
lists every setting tried. The file `-` is standard input. It exits with 0 if it recommends or keeps a
setting, 1 if none is stable, has enough photons and beats a flat mirror, 2 for a mistake in the input,
and 3 if it couldn't write its output.

On four cores, the example takes about a second. With 40 lenslets across and a mirror to match it
takes 7 s, and with 128, the most allowed, two minutes and 700 MB. A mirror that's far finer than its
sensor takes much longer: 129 actuators across with one lenslet need a quarter of an hour and 2.6 GB.

## Choosing a guide star
A neighbor's light crosses different air from the target's, so the brightest isn't always the best.
List the candidates in `guide_stars`, and give each layer a height.

    tmp/mirrortune examples/neighbors.json

That prints:

    Guide on B, and run the loop at 1000 Hz with a gain of 0.1.

    That leaves 299 nm rms of the air's 925 nm, for a Strehl ratio of 0.48 at 2200 nm.
      lag            129 nm  19%  ##########
      noise           61 nm   4%  ##
      star offset    223 nm  55%  ############################
      mirror detail  140 nm  22%  ###########

    The best setting for each star (photons for each lenslet and frame, blur in nm rms):
    star    Hz  photons  gain  blur  lag  noise  offset  detail  Strehl
    B     1000     11.9   0.1   299  129     61     223     140    0.48  <- best
    C      250      3.0  0.15   363  244    229       0     140    0.34
    A     1000    188.4   0.6   555   28     49     535     140    0.08

    With a delay of 2 frames, the loop runs away at a gain of 1, and gains up to 0.8 pass the check.
    Gains that fail it weren't tried: 0.9.
    The sensor's least photon count is 1, which C gives up to 750 Hz. Faster speeds weren't tried: 1000.
    The sensor's least photon count is 1, which D gives up to 47 Hz. Faster speeds weren't tried: 250, 500, 1000.
    Dead actuators or limited travel raise the mirror's detail from 137 to 140 nm.
    The best speed is the highest that was tried, so a higher one may do better.

    Simulated 2 s with seed 1: r0 is 12.6 cm, and the sensor has 204 lit lenslets.

Each star is tried at every listed speed that it has the photons for, and the cautions are about the
recommended one. With `--all`, the table has every setting, star by star. Each star takes about as
long as a run with `guide_star`, and measuring their offsets takes as long as one more.

A star that's upwind sees the air before the target does, so it may lower the lag and even beat a star
on the target. That advantage rests on the stated winds being right.

## Keeping the current setting
Changing the star, speed or gain means opening the loop, which spoils the exposure. So say what's
running now, in the file's `loop`:

    "current": { "speed_hz": 500, "gain": 0.35 }

That setting needn't be listed, and is simulated through the same air as the others. It's kept if its
rms blur, before rounding, is at most 5% above that of the best listed setting. So the advice isn't
always the sharpest setting. If no listed setting can be recommended, it's kept if it beats a flat
mirror. With the line above, the first example begins:

    Keep the loop at 500 Hz with a gain of 0.35.

    That leaves 186 nm rms of the air's 925 nm, for a Strehl ratio of 0.75 at 2200 nm.

The blur, the Strehl ratio and the parts are then the current setting's. With `guide_stars`, `current`
also needs a `star`, and the first line is like `Keep guiding on B, with the loop at 500 Hz and a gain
of 0.2.`

If it isn't kept, the advice and the exit code are the same as without `current`, and a line such as
`The current setting leaves 236 nm rms.` comes below the table. Either way, the table, its `<- best`
and the lines from the one about the delay onward are about the listed settings alone.

A setting is never kept if its gain fails the stability check, its star is too faint for its speed, or
it does no better than a flat mirror. If its blur alone would have kept it, the report says why it
can't stay. Its blur is still given.

## How far to trust a run
A run is one short stretch of air. A longer run (`--seconds`) or other seeds (`--seed`) show how much
of its answer is luck. That can be a lot when travel is short. With a seeing of 1.2 and a travel of 2,
the first example promises a Strehl ratio of 0.58. It's 0.34 with `--seed 9`, and 0.51 with
`--seconds 60`. The advised setting is the same in all three, and the report gives no warning.

Three lines warn of other doubts. None of them changes the advice or the exit code.

    The high air moves too little in this run, so the stars' order may be luck. Raise --seconds to 15.

This follows the other cautions if the table has two or more different stars, and the high wind times
the run's seconds is under 30 m. The high wind is the mean of the layers' wind speeds, each counted by
its weight times its height. The number is the least whole number of seconds that reaches 30 m. If even
3600 doesn't, the second sentence is `Try other seeds.` There's no such line if every layer's weight
times height is 0. Close stars can still swap places when there's no warning.

    The run is too short for the current setting to settle, so its blur may be wrong. Raise --seconds.

The simulation starts the current setting from a flat mirror, like any other. This line says that it
passes the stability check and has the photons, but hasn't settled by the end of the run's first
quarter. It comes whether or not the setting is kept. The best listed setting has its own caution
about settling, so a report may have both.

    The current setting has too few photons, so expect more blur than that.

This comes whenever the current star is too faint for the current speed, whatever the gain and the
blur. The simulated sensor never loses its spots, so it flatters such a loop. Either line about the
current setting comes just before the one about the delay.

## The night's file
Copy [examples/paranal.json](examples/paranal.json) or [examples/neighbors.json](examples/neighbors.json).
A field without a default is required, and a file has either `guide_star` or `guide_stars`.

| Section | Field | Default | Meaning |
|-|-|-|-|
| `telescope` | `diameter_m` | | |
| | `obstruction_m` | 0 | The diameter of the central shadow |
| | `science_wavelength_nm` | 2200 | Only for the Strehl ratio |
| `atmosphere` | `seeing_arcsec` | | The turbulence's strength, at 500 nm along the line of sight |
| | `outer_scale_m` | 25 | |
| | `layers` | | Each has a relative `weight`, a `wind_m_s`, and the bearing that it blows `toward_deg`. With `guide_stars`, each also needs a `height_m`, its distance along the line of sight, from 0 to 100,000 |
| `guide_star` | `magnitude` | | In the R band. This star is the target itself, so heights have no effect |
| or `guide_stars`, a list of 1 to 20 | `name` | | 1 to 40 printable ASCII characters, and no two alike |
| | `magnitude` | | In the R band |
| | `offset_arcsec` | | From the target, 0 to 600 |
| | `toward_deg` | | The bearing from the target to the star, clockwise from north as a wind's is |
| `sensor` | `lenslets_across` | | A square Shack-Hartmann grid. Lenslets that are at least half lit are used |
| | `throughput` | 0.3 | The share of the star's light that's detected |
| | `read_noise_e` | 0 | Electrons for each pixel and frame |
| | `min_photons` | 1 | The least that a fully lit lenslet must detect in a frame, from 0 to 1000 |
| `mirror` | `actuators_across` | | A square grid from rim to rim, which needn't match the sensor's |
| | `travel_um` | | How far the surface can move to either side of flat |
| | `dead` | none | Each has a `row` and a `column`, from 1 at the northwest corner |
| `loop` | `delay_frames` | | From the frame that's measured to the first that it corrects, so at least 1 |
| | `speeds_hz` | | The frame rates to try |
| | `gains` | 0.01 to 1.6 | The gains to try |
| | `current` | none | The `speed_hz` and `gain` that are running now. With `guide_stars` it also needs `star`, which is exactly a listed star's name. With `guide_star` it can't have one |

A star's top speed is the highest whole number of Hz at which the table's photon count, before
rounding, is at least `min_photons`. Faster listed speeds aren't tried, and the report names them and
the top speed. With a `min_photons` of 0 there's no top speed.

## Reading the blur
Blur is judged on the target. The parts add up as squares, and the percents are shares of that sum.
- **Mirror detail** is what this mirror and sensor would leave on the target with no lag and no noise.
- **Noise** is what photon and read noise add to the blur of the same loop without them.
- **Star offset** is how far what remains exceeds the blur of the same noiseless loop guided on the
  target itself, or 0 if it doesn't. It's only shown with `guide_stars`.
- **Lag** is the rest. It comes from the delay, the length of a frame and a gentle gain.

Every setting is judged after the same first quarter of the run. So in almost still air, a gentle gain
can lose unfairly, because it hasn't yet settled. The report warns of that for the current setting, but
not for a listed one that loses to the best. The remedy is a longer run, with `--seconds`.

The air is frozen von Kármán turbulence, the sensor is linear with Gaussian centroid noise, and the
loop is a pseudo-open-loop integrator. There's no sky background, scintillation or vibration. So expect
a real telescope to do somewhat worse, above all with only a few photons for each lenslet and frame.

## What's proved, and what's tested
Proved, for every night that the file allows and every run that finishes:
- **The mirror.** The listed actuators are dead, and no others. A dead actuator stays flat, and no
  actuator goes beyond its travel.
- **The delay.** The mirror stays flat until the first measurement is `delay_frames` old. From then on,
  each frame's correction uses just the measurement of that age, and nothing newer affects it.
- **What's tried.** Each star is tried once at every listed speed that it has the photons for, with
  every listed gain that passes the stability check. The only other setting tried is the current one.
- **Each setting's blur.** It comes from a loop with that star, speed and gain, which starts flat, gets
  each frame's reading in turn, and has the file's delay, travel and dead actuators. It doesn't depend
  on which other settings or stars are listed, or on their order.
- **A star on the target** has no offset in its blur, and gets the blurs of a `guide_star` of its
  magnitude.
- **The photons.** A star is never recommended or kept at a speed that gives a fully lit lenslet
  fewer than `min_photons`. Working out how many it detects in a second is only tested.
- **Stability.** A gain that's recommended or kept passes the check for the file's delay. The check
  passes gains up to 80% of the one at which the textbook says that the loop runs away. That limit may
  be up to a thousandth lower, or 1e-9 higher.
- **The choice.** The best is the sharpest listed star and setting that was tried, and there's a best
  just if that beats a flat mirror. A tie goes to the star listed first, then the lower speed and then
  the lower gain.
- **The current setting.** It gets the blur and parts that it would if it were listed. It's kept just
  if it passes the stability check, has the photons, beats a flat mirror and is at most 5% blurrier
  than the best, if there is one. So it's always kept if it is the best.
- **The warnings.** If the current setting lacks photons, the report says so. If it has them and passes
  the stability check, but hasn't settled, the report says that. Running for the seconds that are worked
  out for the warning about the high air takes that warning away. Working out how far the high air
  moves, and whether a loop has settled, is only tested.
- **The blur's parts.** The squares of lag, noise, offset and detail add up to the square of the blur,
  and their percents add up to 100. Noise and offset are as [defined above](#reading-the-blur).
- **The report.** It's made from the night that was read and the options that were given, and nothing
  else goes to standard output but the help. Its first line says to keep the current setting if that's
  kept, or else to run the best, or else that there's no recommendation. That this line gives the right
  star, speed and gain is only tested, as is every other number that's printed.
- **The exit code.** It's 3 just if the report or the help couldn't be written. Once the options are
  accepted, a run ends without a report only if its file can't be read, is refused or lights no
  lenslet, and then it's 2. After a report, it's 0 if there's a best, and 1 if there's neither a best
  nor a `current`. With a `current` and no best, the choice between 0 and 1 is only tested.

Checked on every run, which stops with a panic if one fails:
- No part of the blur is negative, every correction is a number, and no sample of the blur is left out.

Only tested, since this is where the proofs stop:
- That the real loop settles below the textbook's runaway gain and runs away above it, at every
  allowed delay.
- Where a star's light crosses each layer, what the sensor reads from the air, and the blur that a
  mirror's shape leaves. The proofs' own loop, in [src/plain_trial.stet](src/plain_trial.stet), shares
  that code with the simulation. It's tested against a separate model and a classic integrator.
- The moments at which blur is sampled, and the blurs of a flat mirror and of one with no lag or noise.
  The choice, and the split between lag and detail, rest on those.
- The physics, against the laws of Kolmogorov and von Kármán and the textbook's fitting error and
  noise formulas. It hasn't been compared with a real telescope.
- Reading the file and the options, that `--seed` and `--seconds` take effect, and that a seed repeats.
- The report's wording, order and cautions. Scripts check the examples above, and variations of them.
- That the warning about the high air is given when it's due, and that the two about the current setting
  are given only then.
- That the layers' heights have no effect with `guide_star`.
- That `current` leaves the table and the listed settings' lines alone, and which reason is given when
  it can't stay.
- That a run finishes without a panic, on nights at the ends of the ranges and at the largest size.
  The largest with 20 stars is [slow/most_stars.sh](slow/most_stars.sh), which is run by hand.

The proofs take the standard library's claims as given, and that work on several cores has a plain
loop's result. `stet prove --list-claims` lists the claims.
