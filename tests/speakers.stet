// Ten American English vowels, with the average resonances that Peterson and Barney measured
// (1952).
import ../demo/synth { Vowel }

const men = [
  (270, 2290, 3010),
  (390, 1990, 2550),
  (530, 1840, 2480),
  (660, 1720, 2410),
  (730, 1090, 2440),
  (570, 840, 2410),
  (440, 1020, 2240),
  (300, 870, 2240),
  (640, 1190, 2390),
  (490, 1350, 1690),
]

const women = [
  (310, 2790, 3310),
  (430, 2480, 3070),
  (610, 2330, 2990),
  (860, 2050, 2850),
  (850, 1220, 2810),
  (590, 920, 2710),
  (470, 1160, 2680),
  (370, 950, 2670),
  (760, 1400, 2780),
  (500, 1640, 1960),
]

pub const vowel_count = 10

pub fn man(index: Int) -> Vowel {
  (f1, f2, f3) = men[index]
  Vowel { f1, f2, f3, spacing: 1000, pitch: 120 }
}

pub fn woman(index: Int) -> Vowel {
  (f1, f2, f3) = women[index]
  Vowel { f1, f2, f3, spacing: 1170, pitch: 210 }
}
