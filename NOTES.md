# Notes

## Open questions about the spec
- **What is "the direction of improvement"?** It may be the way to move the vowel next time, or whether this attempt beat the last one. The package gives both.
- **How few good frames are "too few"?** An attempt needs 20 in a row (about 220 ms), which the app can change. That default and the others below are a programmer's choices, and no therapist has reviewed them.
- **What is the tolerance against the plain version?** It's taken to be 2 Hz, far less than anyone can hear in a vowel.

## Rules that must always hold
1. I'm never scored on sound that was silent, clipped or couldn't be solved.
2. If too little of my attempt was good, I'm told that it was unclear, and get no score. If enough of it was good and steady, I get one.
3. The stretch that I'm shown is exactly the part of my recording that was scored.
4. I'm scored on the steadiest stretch, however near or far from the target it is.
5. The advice never sends me away from my target, and I always get some when I've missed it.
6. The fast code finds the same resonances as the plain version, within the tolerance.
