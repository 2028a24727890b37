# Reviews

## 2027-01-09, of commit 95e775f
One bug was found. Unless they say otherwise, the cases are at 16 kHz with `:low`, default settings, and a target of 500 and 1500 Hz with a tolerance of 1 Bark. `synth` is demo/synth.stet, and `pulses` is tests/pulses.stet. Sounds are mixed by adding their samples. "Wave 16" is 16 samples of -4,000 and 16 of +4,000, repeated for 8,000 samples, and a gap is 8,000 zeros.

### The bug: a faint tone in the room is reported as the speaker's F2
**Input.** Mix these two, and assess them against each target below, with an F1 of 270 Hz.
- A soft "heed", `synth.say(Vowel { f1: 270, f2: 2290, f3: 3010, peak: 2000, noise: 5 }, 16_000, 1000)`.
- A tone, `synth.tones([(1400.0, 80.0)], 16_000, 1000)`. It's under a tenth as loud, with a standard deviation of 56 against 609, and by itself every frame of it is `:silent`.

| Target's F2 | The vowel alone, found at 276 and 2288 Hz | With the tone, found at 268 and 1449 Hz |
|-|-|-|
| 2290 Hz | A hit at 0.06 Bark | A miss at 3.05 Bark, "bring your tongue forward" |
| 1800 Hz | A miss, "pull your tongue back" | A miss, "bring your tongue forward" |
| 1400 Hz | A miss at 3.27 Bark, "pull your tongue back" | A hit at 0.23 Bark, "keep it just like that" |

**The right answer** is about that of the vowel alone, or else unclear. Rule 5 in NOTES.md says that the advice never sends me away from my target. README.md's limits say that a buzz is scored if it's at least a quarter as loud as the vowel, or if the speaker made no stretch, and that the cure is a `silence_level` above the room's noise. This tone is far fainter than that, and is already below that level.

**What it did** is the last column, with a wobble of 0.06 and no sign of doubt. Three such vowels in a drill, with the tone throughout, are three misses, and the cue to take away is "bring your tongue forward". The plain version finds the same formants, so comparing with it doesn't show this.

It happens to a loud voice too. `pulses.rough([270, 2290, 3010], 3000.0, 1000)` mixed with `pulses.buzz([1300], 300.0, 1000)` is scored at 267 and 1291 Hz, which is 3.8 Bark from its own vowel. With ten vowels and tones from 200 to 2400 Hz at a tenth of their level, 41 of 460 perfect attempts were scored as misses, by up to 4.8 Bark. At a 30th of their level, one was.

### For the owner to decide
These follow the rules as written, but could hurt a speaker.

1. **An average miss that's on target doesn't show that the misses canceled out,** as the open question in NOTES.md assumes. Take `synth.say(Vowel { f1: 622, f2, pitch: 100 }, 16_000, 600)` with an `f2` of 1400, 1610, 1400 and 1610, each followed by a gap. All four miss, and all are told "open your mouth less". Their average, 614 and 1497 Hz, is on target. Today's cue is the right one, "open your mouth less". Giving no cue on such drills, as that question offers, would hide this habit.
2. **One loud moment hides the rest of a drill, with no warning,** and it needn't be a loud voice. Three of `synth.say(Vowel { f1: 500, f2: 1500, peak: 2000 }, 16_000, 600)`, each followed by a gap, are three hits. Mix a rumble into just the first, `synth.tones([(20.0, 12_000.0)], 16_000, 600)`, and the drill has one try. An unclear try or a hit can do it too. Waves 16 and 20 at 450, with gaps, are a hit and a miss. After a wave 16 at 4,000, or a glide at 4,000 that's unclear, neither is reported and there's no average miss. So rules 10 and 11 hold only of the tries that are reported.
3. **Tries that are joined get the verdict of just one of them.** Waves 16, 20, 20 and 20, with 0.4 seconds of zeros between them, are a hit and three misses, but the summary has one try, one hit and no average miss. Hiss at a sixth of the voice's level joins tries however long the pauses are.
4. **A hum gets a silent vowel scored.** `synth.say(Vowel { f1: 500, f2: 1500, peak: 150, noise: 1 }, 16_000, 1000)` is under half the silence level, and is unclear. Mixed with `synth.tones([(50.0, 150.0)], 16_000, 1000)`, it's a hit.
5. **A machine can earn a hit.** `pulses.buzz([500, 1500], 300.0, 1000)`, with nobody speaking, is a try and a hit.
6. **A slow glide gets firm advice.** One from "hod" to "heed" in 0.7 seconds is scored at 362 and 2070 Hz, as README.md warns.

### What else was tried, and held
- 6,500 vowels with known formants, from a separate synthesizer: breathy, rough, whispered, muffled, noisy and cut to a telephone's band, at pitches from 75 to 290 Hz. None was 2 Bark off. The worst below 150 Hz was 1.0 Bark off, for a muffled voice with broad resonances, where README.md gives 0.6.
- 400 drawn drills, with 2,115 tries, at five sample rates and with odd settings, each in pieces of three sizes. Their tries and summaries matched a model written for this review, which took just its frames from the package.
- 2,100 sounds above the voice's band, at rates up to 384 kHz, of which none had a good frame. Also dropouts, full-scale samples, and refused targets and rates.
- Hours of clicks and of equal frames, an hour in pieces of one sample, 40,000 tied tries, and `stretch_frames` from 2 to 10,000. None took 2 seconds.
- The demo, and both of README.md's examples in a project that adds the package.

## 2027-01-09, a second review, of commit 8b858a9
One new bug was found. The faint tone above is still open, and gives the same answer. This review looked at what lies between the mouth and the samples, at vowels beyond the usual ten, and at other builds and callers. The defaults and names are those above, and all the sound was synthesized. "Man 3" is `man(3)` in tests/speakers.stet, said for 1,000 ms.

### The bug: with one strong reflection, as from a desk, F3 is reported as F2
**Input.** Take a "hood", `x = synth.say(Vowel { f1: 440, f2: 1020, f3: 2240 }, 16_000, 1000)`, and add its reflection, so that sample i is `x[i] + 0.7 * x[i - 8]`, rounded. That's about what a hard desk adds if the microphone is 40 cm from the mouth, and 57 cm by way of the desk. It weakens the sound at F2 by 10 dB. Nothing is clipped, and there's no other sound. Each target's F1 is 440 Hz.

| Target's F2 | The vowel alone, found at 462 and 1017 Hz | With the reflection, found at 446 and 2231 Hz |
|-|-|-|
| 1020 Hz | A hit at 0.20 Bark | A miss at 5.10 Bark, "pull your tongue back" |
| 1500 Hz | A miss, "bring your tongue forward" | A miss, "pull your tongue back" |
| 2200 Hz | A miss at 5.02 Bark, "bring your tongue forward" | A hit at 0.11 Bark, "keep it just like that" |

**The right answer** is about that of the vowel alone, or else unclear, since the mouth is the same. Rule 5 in NOTES.md says that the advice never sends me away from my target. README.md's limits give 0.6 Bark for a synthesized voice at this pitch, and don't mention reflections.

**What it did** is the last column, with all 98 frames good and a wobble of 0.10. The plain version agrees on every frame. Three such vowels in a drill are three misses, and the cue to take away is "pull your tongue back".

It's rare, and takes a strong reflection. At 48 kHz, 6,880 perfect attempts were tried at each strength: men's and women's ten vowels, at eight pitches, with delays from 0.125 to 1 ms.

| The reflection's strength | 0.5 | 0.6 | 0.7 | 0.8 |
|-|-|-|-|-|
| Unclear | 273 | 612 | 1,214 | 1,566 |
| Scored as misses | 0 | 13 | 99 | 272 |
| Of those, over 2 Bark off | 0 | 0 | 7, by up to 6.4 | 88, by up to 7.3 |

### For the owner to decide
These follow the rules as written, or lie in a gap that README.md names, but could hurt a speaker.

1. **A nasal voice can get backward advice,** and a stroke can leave a voice nasal. README.md says only that disordered speech wasn't tried. Pass man 3, "had" at 660 and 1720 Hz, through a resonance at 270 Hz and an antiresonance at 550 Hz, each 100 Hz wide. It's found at 332 and 1716 Hz, and misses its own vowel by 2.87 Bark. For a target of 500 and 1720 Hz, "open your mouth less" becomes "open your mouth more". Of the 20 men's and women's vowels through that filter, 8 missed and 8 were unclear. A bass boost of about 12 dB put some women's vowels up to 2.7 Bark off too.
2. **Sound that was clipped and then turned down is scored,** as when an app averages a stereo input that has one dead channel. A man's "who'd", `synth.say(Vowel { f1: 300, f2: 870, f3: 2240, peak: 50_000 }, 16_000, 1000)`, is clipped and unclear. With every sample halved, no frame is clipped, and it's found at 346 and 1513 Hz, 3.47 Bark off. A woman's "hawed" was 5.33 off. A `clipping_level` of 16,000 makes both unclear, but README.md doesn't tell an app to set it. Rule 1 holds only if the app does.
3. **A drill can score a buzz that it has already taken for a pause.** Take `Vowel { f1: 500, f2: 1500 }` for 600 ms, and after a second two false starts of it, each of 100 ms and 300 ms apart. Add a second of zeros. That's a hit and an unclear try. Mix in `pulses.buzz([700, 1200], 150.0, 3100)` throughout, and the second try is a miss, scored on the quiet frames between the false starts. So a speaker who was always on target takes away "open your mouth less and bring your tongue forward". Two coughs or two clipped vowels do the same. Rule 9 calls for this, and the buzz is above the silence level.
4. **A knock isn't ignored if it splits a pause.** Take that 600 ms vowel and then two of `Vowel { f1: 700, f2: 1200 }`, each followed by 805 ms of zeros. They're a hit and two misses. Make the middle 5 ms of each pause a click, `synth.hiss(2000, 16_000, 5)`, like a smack of the lips. The summary then has one try, one hit and no average miss. README.md says that a knock "is ignored".

### What else was tried, and held
- 31,700 vowels with known formants, at pitches from 80 to 249 Hz. They included cardinal and rounded vowels at six sample rates and in hiss, and F1 and F2 as little as 100 Hz apart. None that was scored was over 1.03 Bark off.
- 1,200 vowels in echoing rooms, of which the worst was 1.13 Bark off. Creaky voices down to 30 Hz, 8-bit samples and the wrong `voice` were all within 0.7.
- The verdicts on 11,712 vowels were the same with AVX-512, without it, and in a development build on one core.
- From a project that adds the package: 64 attempts at once on one analyzer at 384 kHz, by tasks and by threads, a drill that's copied in the middle of a try, and odd text for a wobble limit.
- A minute each of sweeps, slow square waves and other awkward sounds, whole and in 10 ms pieces. None took 0.2 seconds.
