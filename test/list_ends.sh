#!/bin/sh
# Checks the whole report of the built program, $PROGRAM, when the best speed or gain is at an end of
# those that were tried.
set -eu
. "$(dirname "$0")/helpers.sh"

# The one gain that's left gets both cautions.
night magnitude=13 delay=4 speeds=1000 gains='0.3, 0.4, 0.5, 0.6'
check 0 night.json <<'REPORT'
Run the loop at 1000 Hz with a gain of 0.3.

That leaves 404 nm rms of the air's 925 nm, for a Strehl ratio of 0.26 at 2200 nm.
  lag             56 nm   2%  #
  noise          374 nm  86%  ###########################################
  mirror detail  140 nm  12%  ######

The best gain at each speed (photons for each lenslet and frame, blur in nm rms):
  Hz  photons  gain  blur  lag  noise  detail  Strehl
1000      4.7   0.3   404   56    374     140    0.26  <- best

With a delay of 4 frames, the loop runs away at a gain of 0.445, and gains up to 0.356 pass the check.
Gains that fail it weren't tried: 0.4, 0.5, 0.6.
Dead actuators or limited travel raise the mirror's detail from 137 to 140 nm.
The best gain is the lowest that was tried, so a lower one may do better.
The best gain is the highest that was tried, so a higher one may do better.

Simulated 2 s with seed 1: r0 is 12.6 cm, and the sensor has 204 lit lenslets.
REPORT

# The one speed that's left gets both cautions.
night min_photons=12.5 speeds='500, 1000, 2000'
check 0 night.json <<'REPORT'
Run the loop at 500 Hz with a gain of 0.35.

That leaves 186 nm rms of the air's 925 nm, for a Strehl ratio of 0.75 at 2200 nm.
  lag             84 nm  20%  ##########
  noise           89 nm  23%  ############
  mirror detail  140 nm  57%  #############################

The best gain at each speed (photons for each lenslet and frame, blur in nm rms):
 Hz  photons  gain  blur  lag  noise  detail  Strehl
500     23.8  0.35   186   84     89     140    0.75  <- best

With a delay of 2 frames, the loop runs away at a gain of 1, and gains up to 0.8 pass the check.
Gains that fail it weren't tried: 0.9, 1, 1.2, 1.4, 1.6.
The sensor's least photon count is 12.5, which this star gives up to 950 Hz. Faster speeds weren't tried: 1000, 2000.
Dead actuators or limited travel raise the mirror's detail from 137 to 140 nm.
The best speed is the lowest that was tried, so a lower one may do better.
The best speed is the highest that was tried, so a higher one may do better.

Simulated 2 s with seed 1: r0 is 12.6 cm, and the sensor has 204 lit lenslets.
REPORT
