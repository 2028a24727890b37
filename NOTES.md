# Notes

## Open questions about the spec
None.

## Rules that must always hold
1. I'm never scored on sound that was silent, clipped or couldn't be solved.
2. I get a score exactly when there's a stretch, and the chosen one's wobble is within the limit. Otherwise I'm told that my attempt was unclear.
3. The stretch that I'm shown is exactly the part of my recording that was scored.
4. I'm scored on the steadiest of the stretches that are at least a quarter as loud as my loudest, wherever the target is.
5. The advice never sends me away from my target, and I always get some when I've missed it. There's no exception for a drill whose misses cancel out, which still has a cue to take away.
6. The fast code finds the same resonances as the plain version, within the tolerance of 2 Hz.
7. A frame's result comes from its own samples alone, and no recording crashes the app.
8. My tries and summary are the same however the sound is cut into pieces, and a reported try never changes.
9. Each try is judged exactly as its samples would be alone, and no sample is in two tries. So rules 1 to 5 hold within each try.
10. An unclear try has no part in my hits, run, best, typical or trend.
11. A hit or an unclear try never changes my average miss or its cue. They're part of the summary, so rule 8 covers them.
12. A knock in a pause never joins two of my tries.

## Other rules
- A frame starts every `sample_rate / 100` samples, rounded down, and is three times that long. Samples after the last whole frame are ignored.
- By default a frame is silent below a standard deviation of 100, and clipped if one sample reaches 32,000 either side of zero. A frame that's both is clipped.
- A frame is unsolved if the slope of its sound within the voice's band is about 40 dB or more below its standard deviation. So any sound from 1.4 times the band up is unsolved, and not silent. So is a vowel under a whine or a rumble that's far louder than itself.
- A frame is also unsolved if its sound from about 100 Hz to the top of the band is below half the silence level. That counts the middle of the frame most. The edges of the band are gradual: a hum of 50 Hz counts for a quarter of its size, and a rumble of 20 Hz for a 25th.
- F1 and F2 are the lowest two roots above 150 Hz with a bandwidth under 700 Hz. The frame is unsolved unless both bandwidths are under 400 Hz, F1 is 180 to 1200 Hz, and F2 is 500 to 3400 Hz and at least 100 Hz above F1. A target's formants have the same ranges.
- Such a root is low if it's in the lowest 63% of the band, which is below about 3150 Hz for `:low` and 3465 Hz for `:high`. A mouth has three low roots. A frame is unsolved if three of them each peak at over 1.5 times F2's power, in the filter's response, since F2 may then be a faint tone.
- A frame is also unsolved if it has fewer than three low roots, and a root between 150 Hz and F2 has a bandwidth of 700 to 1200 Hz. That may be the true F2, which a reflection has flattened.
- Neighboring frames are linked if neither formant moves by more than 1 Bark. Only a jump, or a frame that isn't good, breaks a stretch.
- A stretch is `stretch_frames` good, linked frames in a row, which is 20 by default (about 220 ms). It's as loud as its quietest frame, by the standard deviation of the frame's samples. Sound that makes no stretch, because it's clipped, unsolved or too short, puts no other sound out, however loud it is.
- An unclear attempt has `:too_few_good_frames` if the whole recording has fewer than `stretch_frames`, and is otherwise `:not_held`.
- A wobble of exactly the limit is scored. If the chosen stretch's is over it, no fainter stretch is scored in its place.
- Of equally steady stretches, the earliest is scored.
- The edge of a target counts as a hit.
- A target's tolerance is 0.001 to 24 Bark, and is rounded to a thousandth.
- An attempt is closer or farther exactly when its distance changed by at least 0.25 Bark.
- The "direction of improvement" is both the way to move the vowel next time, and whether this attempt beat the last one.
- Tuning may not move a resonance, since a change of 1 Hz in one frame can change which stretch is scored. A fix may, if it keeps the tolerance.

## Other rules of a drill
- Its frames are those of all the pieces joined.
- A frame's loudness is compared with the loudest stretch that ended before it, anywhere in the drill and whatever its wobble. A stretch has ended before a frame if its last frame is an earlier one, even if the two overlap. Exactly an eighth isn't quiet.
- Half of an odd `stretch_frames` isn't rounded down, so a burst of 10 frames is a knock if it's 21.
- A burst that's cut short by the end of the drill is a knock if it's too short so far.
- Once a drill has ended, any piece is refused, even an empty one. Ending it again reports nothing, and its summary can still be asked for.
- A scored try's progress is from the last scored one, whatever unclear ones came between. The first scored try has none, and nor has an unclear one.
- An unclear try neither adds to a run of hits nor breaks it.
- Scored tries are ranked by distance, nearest first, and the earlier of equals first. The best is the first, and the typical is the middle one, or the second of two middles.
- There's a trend once four tries are scored. It's the progress from the typical try of their first half to that of their second, in the order spoken, leaving out the middle one of an odd number.
- There's an average miss once a reported try has been scored and missed. Its F1 and F2 are the means of those tries' F1s and F2s, each to the nearest Hz, and a half rounds up. Every miss counts once, however long, loud or far off it was.
- If the average miss is off target, its cue is the direction that an attempt with its formants would get.
- If it's on target, its cue moves whichever of its formants is farther from the target's center in Bark, or both if they tie, toward that center. If it's at the very center, its cue is that of the latest miss.
