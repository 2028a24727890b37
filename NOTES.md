# Notes

## Open questions about the spec
None.

## Rules that must always hold
1. I'm never scored on sound that was silent, clipped or couldn't be solved.
2. I get a score exactly when there's a stretch, and the chosen one's wobble is within the limit. Otherwise I'm told that my attempt was unclear.
3. The stretch that I'm shown is exactly the part of my recording that was scored.
4. I'm scored on the steadiest of the stretches that are at least a quarter as loud as my loudest, wherever the target is.
5. The advice never sends me away from my target, and I always get some when I've missed it, even in a drill whose misses cancel out.
6. The fast code finds the same resonances as the plain version, within the tolerance of 2 Hz. A fix may move one within that, but tuning for speed may not, since 1 Hz in one frame can change which stretch is scored.
7. A frame's result comes from its own samples alone, and no recording crashes the app.
8. My tries and summary are the same however the sound is cut into pieces, and a reported try never changes.
9. Each try is judged exactly as its samples would be alone, and no sample is in two tries. So rules 1 to 5 hold within each try.
10. An unclear try has no part in my hits, best, typical or trend, and neither adds to my run of hits nor breaks it. Only a miss changes my average miss or its cue.
11. A knock in a pause never joins two of my tries.

## Other rules
- A frame starts every `sample_rate / 100` samples, rounded down, and is three times that long. Samples after the last whole frame are ignored.
- The voice's band reaches 5000 Hz for `:low`, and 5500 Hz for `:high`.
- A frame is unsolved if the slope of its sound within the band is about 40 dB or more below its standard deviation. So any sound from 1.4 times the band up is unsolved, and not silent. So is a vowel under a whine or a rumble that's far louder than itself.
- A frame is also unsolved if its sound from about 100 Hz to the top of the band is below half the silence level. That counts the middle of the frame most. The edges of the band are gradual: a hum of 50 Hz counts for a quarter of its size, and a rumble of 20 Hz for a 25th.
- F1 and F2 are the lowest two roots above 150 Hz with a bandwidth under 700 Hz. The frame is unsolved unless both bandwidths are under 400 Hz, and the two are in the ranges that a target's formants have.
- Such a root is low if it's in the lowest 63% of the band, which is below about 3150 Hz for `:low` and 3465 Hz for `:high`. By the rule for a tone, a frame is unsolved if three low roots each peak at over 1.5 times F2's power, in the filter's response.
- By the rule for a reflection, a frame is unsolved if it has fewer than three low roots, and a root between 150 Hz and F2 has a bandwidth of 700 to 1200 Hz.
- An unclear attempt has `:too_few_good_frames` if the whole recording has fewer good frames than `stretch_frames`, and is otherwise `:not_held`.
- A target whose formants and tolerance are both out of range is refused for its formants.
- The spec's "direction of improvement" is both the way to move the vowel next time, and whether this attempt beat the last one.

## Other rules of a drill
- Its frames are those of all the pieces joined.
- A frame's loudness is compared with the loudest stretch whose last frame is an earlier one, even if the two overlap, and whatever that stretch's wobble.
- Half of an odd `stretch_frames` isn't rounded down, so a burst of 10 frames is a knock if it's 21.
- A burst that's cut short by the end of the drill is a knock if it's too short so far.
- Once a drill has ended, even an empty piece is refused. Ending it again reports nothing.
- An unclear try has no progress, and nor has the first scored one.
- Scored tries are ranked by distance, nearest first, and the earlier of equals first. The best is the first, and the typical is the middle one, or the second of two middles.
- There's a trend once four tries are scored. It's the progress from the typical try of their first half to that of their second, in the order spoken, leaving out the middle one of an odd number.
