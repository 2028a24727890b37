// Finds the resonances in a recorded vowel, and says how near it came to a target.

pub module
