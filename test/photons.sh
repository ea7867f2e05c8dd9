#!/bin/sh
# Checks the whole report of the built program, $PROGRAM, when a faint star limits the speeds.
set -eu
. "$(dirname "$0")/helpers.sh"

# A faint star loses its faster speeds.
night magnitude=16 read_noise=0
check 0 night.json <<'REPORT'
Run the loop at 250 Hz with a gain of 0.2.

That leaves 362 nm rms of the air's 925 nm, for a Strehl ratio of 0.34 at 2200 nm.
  lag            238 nm  43%  ######################
  noise          235 nm  42%  #####################
  mirror detail  140 nm  15%  ########

The best gain at each speed (photons for each lenslet and frame, blur in nm rms):
 Hz  photons  gain  blur  lag  noise  detail  Strehl
100      3.0  0.35   439  354    218     140    0.21
250      1.2   0.2   362  238    235     140    0.34  <- best

With a delay of 2 frames, the loop runs away at a gain of 1, and gains up to 0.8 pass the check.
Gains that fail it weren't tried: 0.9, 1, 1.2, 1.4, 1.6.
The sensor's least photon count is 1, which this star gives up to 298 Hz. Faster speeds weren't tried: 500, 1000, 2000.
Dead actuators or limited travel raise the mirror's detail from 137 to 140 nm.
The best speed is the highest that was tried, so a higher one may do better.

Simulated 2 s with seed 1: r0 is 12.6 cm, and the sensor has 204 lit lenslets.
REPORT

# The top speed itself is tried, and nothing higher is suggested.
night magnitude=16 read_noise=0 speeds='299, 298, 100, 2000, 299'
check 0 night.json <<'REPORT'
Run the loop at 298 Hz with a gain of 0.15.

That leaves 356 nm rms of the air's 925 nm, for a Strehl ratio of 0.36 at 2200 nm.
  lag            249 nm  49%  #########################
  noise          212 nm  36%  ##################
  mirror detail  140 nm  15%  ########

The best gain at each speed (photons for each lenslet and frame, blur in nm rms):
 Hz  photons  gain  blur  lag  noise  detail  Strehl
100      3.0  0.35   439  354    218     140    0.21
298      1.0  0.15   356  249    212     140    0.36  <- best

With a delay of 2 frames, the loop runs away at a gain of 1, and gains up to 0.8 pass the check.
Gains that fail it weren't tried: 0.9, 1, 1.2, 1.4, 1.6.
The sensor's least photon count is 1, which this star gives up to 298 Hz. Faster speeds weren't tried: 299, 2000.
Dead actuators or limited travel raise the mirror's detail from 137 to 140 nm.

Simulated 2 s with seed 1: r0 is 12.6 cm, and the sensor has 204 lit lenslets.
REPORT

# A fainter star loses every speed.
night magnitude=18 read_noise=0
check 1 night.json <<'REPORT'
No recommendation: the star is too faint for every speed.

With a delay of 2 frames, the loop runs away at a gain of 1, and gains up to 0.8 pass the check.
Gains that fail it weren't tried: 0.9, 1, 1.2, 1.4, 1.6.
The sensor's least photon count is 1, which this star gives up to 47 Hz. Faster speeds weren't tried: 100, 250, 500, 1000, 2000.
Dead actuators or limited travel raise the mirror's detail from 137 to 140 nm.

Simulated 2 s with seed 1: r0 is 12.6 cm, and the sensor has 204 lit lenslets.
REPORT

# If no gain passes either, the first line is about the gains.
night magnitude=18 gains=0.9
check 1 night.json <<'REPORT'
No recommendation: no gain passes the delay stability check.

With a delay of 2 frames, the loop runs away at a gain of 1, and gains up to 0.8 pass the check.
Gains that fail it weren't tried: 0.9.
The sensor's least photon count is 1, which this star gives up to 47 Hz. Faster speeds weren't tried: 100, 250, 500, 1000, 2000.
Dead actuators or limited travel raise the mirror's detail from 137 to 140 nm.

Simulated 2 s with seed 1: r0 is 12.6 cm, and the sensor has 204 lit lenslets.
REPORT

# With a least count of 0, it has no top speed.
night magnitude=16 read_noise=0 min_photons=0
check 0 night.json <<'REPORT'
Run the loop at 2000 Hz with a gain of 0.03.

That leaves 323 nm rms of the air's 925 nm, for a Strehl ratio of 0.43 at 2200 nm.
  lag            188 nm  34%  #################
  noise          222 nm  47%  ########################
  mirror detail  140 nm  19%  ##########

The best gain at each speed (photons for each lenslet and frame, blur in nm rms):
  Hz  photons  gain  blur  lag  noise  detail  Strehl
 100      3.0  0.35   439  354    218     140    0.21
 250      1.2   0.2   362  238    235     140    0.34
 500      0.6   0.1   340  224    215     140    0.39
1000      0.3  0.05   332  218    209     140    0.41
2000      0.1  0.03   323  188    222     140    0.43  <- best

With a delay of 2 frames, the loop runs away at a gain of 1, and gains up to 0.8 pass the check.
Gains that fail it weren't tried: 0.9, 1, 1.2, 1.4, 1.6.
Dead actuators or limited travel raise the mirror's detail from 137 to 140 nm.
The best speed is the highest that was tried, so a higher one may do better.

Simulated 2 s with seed 1: r0 is 12.6 cm, and the sensor has 204 lit lenslets.
REPORT
