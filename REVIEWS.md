# Reviews

## 2027-01-09, of commit 95e775f
One bug was found. Unless they say otherwise, the cases are at 16 kHz with `:low`, default settings, and a target of 500 and 1500 Hz with a tolerance of 1 Bark. `synth` is demo/synth.stet, and `pulses` is tests/pulses.stet. Sounds are mixed by adding their samples. "Wave 16" is 16 samples of -4,000 and 16 of +4,000, repeated for 8,000 samples, and a gap is 8,000 zeros.

### The bug: a faint tone in the room is reported as the speaker's F2
**Input.** Mix these two, and assess them against each target below, with an F1 of 270 Hz.
- A soft "heed", `synth.say(Vowel { f1: 270, f2: 2290, f3: 3010, peak: 2000, noise: 5 }, 16_000, 1000)`.
- A tone, `synth.tones([(1400.0, 80.0)], 16_000, 1000)`. It's under a tenth as loud, with a standard deviation of 56 against 609, and by itself every frame of it is `:silent`.

| Target's F2 | The vowel alone, found at 276 and 2288 Hz | With the tone, found at 268 and 1449 Hz |
|-|-|-|
| 2290 Hz | A hit at 0.06 Bark | A miss at 3.05 Bark, "bring your tongue forward" |
| 1800 Hz | A miss, "pull your tongue back" | A miss, "bring your tongue forward" |
| 1400 Hz | A miss at 3.27 Bark, "pull your tongue back" | A hit at 0.23 Bark, "keep it just like that" |

**The right answer** is about that of the vowel alone, or else unclear. Rule 5 in NOTES.md says that the advice never sends me away from my target. README.md's limits say that a buzz is scored if it's at least a quarter as loud as the vowel, or if the speaker made no stretch, and that the cure is a `silence_level` above the room's noise. This tone is far fainter than that, and is already below that level.

**What it did** is the last column, with a wobble of 0.06 and no sign of doubt. Three such vowels in a drill, with the tone throughout, are three misses, and the cue to take away is "bring your tongue forward". The plain version finds the same formants, so comparing with it doesn't show this.

It happens to a loud voice too. `pulses.rough([270, 2290, 3010], 3000.0, 1000)` mixed with `pulses.buzz([1300], 300.0, 1000)` is scored at 267 and 1291 Hz, which is 3.8 Bark from its own vowel. With ten vowels and tones from 200 to 2400 Hz at a tenth of their level, 41 of 460 perfect attempts were scored as misses, by up to 4.8 Bark. At a 30th of their level, one was.

### For the owner to decide
These follow the rules as written, but could hurt a speaker.

1. **An average miss that's on target doesn't show that the misses canceled out,** as the open question in NOTES.md assumes. Take `synth.say(Vowel { f1: 622, f2, pitch: 100 }, 16_000, 600)` with an `f2` of 1400, 1610, 1400 and 1610, each followed by a gap. All four miss, and all are told "open your mouth less". Their average, 614 and 1497 Hz, is on target. Today's cue is the right one, "open your mouth less". Giving no cue on such drills, as that question offers, would hide this habit.
2. **One loud moment hides the rest of a drill, with no warning,** and it needn't be a loud voice. Three of `synth.say(Vowel { f1: 500, f2: 1500, peak: 2000 }, 16_000, 600)`, each followed by a gap, are three hits. Mix a rumble into just the first, `synth.tones([(20.0, 12_000.0)], 16_000, 600)`, and the drill has one try. An unclear try or a hit can do it too. Waves 16 and 20 at 450, with gaps, are a hit and a miss. After a wave 16 at 4,000, or a glide at 4,000 that's unclear, neither is reported and there's no average miss. So rules 10 and 11 hold only of the tries that are reported.
3. **Tries that are joined get the verdict of just one of them.** Waves 16, 20, 20 and 20, with 0.4 seconds of zeros between them, are a hit and three misses, but the summary has one try, one hit and no average miss. Hiss at a sixth of the voice's level joins tries however long the pauses are.
4. **A hum gets a silent vowel scored.** `synth.say(Vowel { f1: 500, f2: 1500, peak: 150, noise: 1 }, 16_000, 1000)` is under half the silence level, and is unclear. Mixed with `synth.tones([(50.0, 150.0)], 16_000, 1000)`, it's a hit.
5. **A machine can earn a hit.** `pulses.buzz([500, 1500], 300.0, 1000)`, with nobody speaking, is a try and a hit.
6. **A slow glide gets firm advice.** One from "hod" to "heed" in 0.7 seconds is scored at 362 and 2070 Hz, as README.md warns.

### What else was tried, and held
- 6,500 vowels with known formants, from a separate synthesizer: breathy, rough, whispered, muffled, noisy and cut to a telephone's band, at pitches from 75 to 290 Hz. None was 2 Bark off. The worst below 150 Hz was 1.0 Bark off, for a muffled voice with broad resonances, where README.md gives 0.6.
- 400 drawn drills, with 2,115 tries, at five sample rates and with odd settings, each in pieces of three sizes. Their tries and summaries matched a model written for this review, which took just its frames from the package.
- 2,100 sounds above the voice's band, at rates up to 384 kHz, of which none had a good frame. Also dropouts, full-scale samples, and refused targets and rates.
- Hours of clicks and of equal frames, an hour in pieces of one sample, 40,000 tied tries, and `stretch_frames` from 2 to 10,000. None took 2 seconds.
- The demo, and both of README.md's examples in a project that adds the package.
