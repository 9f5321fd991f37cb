// A "p" or "pp" that's written directly before its figures.
import ./helpers { answer }

expect answer("So (Foucault, 1977, p45), (Foucault 1977 pp45-47) and (Foucault 1980, S12).")
  == "So [1, p45], [1, pp45-47] and [2, p. S12]."
