// Pasted text carries characters that print as nothing.
import ./helpers { answer, insects }

expect answer("So\u{200b} (Lee,\u{200b} 2018) and (Smi\u{ad}th 2019; Wu\u{200e}, 2020).", insects)
  == "So\u{200b} [1] and [2–3]."
