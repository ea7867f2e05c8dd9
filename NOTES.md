# Notes

## Open questions about the spec
- **How is a measurement's age counted?** By frame number. With a delay of 2, what the sensor
  collects during frame 10 first shapes the mirror during frame 12. So the delay includes the
  exposure, and 0 is refused, since a frame can't be corrected before it has been measured.
- **What is "the delay stability check"?** With a delay of d frames, the loop swings without end
  from a gain of 2 sin(π / (4d − 2)). A gain passes if it's at most 80% of that, rounded down to
  thousandths. The margin is our choice: it allows for a sensor that reads 25% too strongly.
- **Where does blur go that is neither lag, noise nor the actuators' spacing?** Dead actuators,
  running out of travel and what the sensor is too coarse to read all count as the mirror's detail.

## Rules that must always hold
1. A correction uses only measurements that are at least the stated number of frames old.
2. A dead actuator never moves.
3. No actuator goes beyond its travel.
4. A gain that fails the delay stability check is never recommended.
5. The recommendation is the sharpest stable setting that was tried, and is better than leaving the
   mirror flat.
6. Lag, noise and detail add up to the blur that's left, and none is negative.
7. The same file and seed give the same answer.
