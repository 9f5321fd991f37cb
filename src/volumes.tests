// Numbers joined by colons: a volume and page, a chapter and verse, or a time in a recording.
import ./helpers { answer }

expect answer("So (Foucault 1977, 2:45), and Foucault (1980, II: 45–47, 3:10) agrees.")
  == "So [1, at 2:45], and Foucault [2, at II: 45–47, 3:10] agrees."

expect answer(
  "So (Foucault 1977, vol. 2: 45), (Foucault, 1980, 1:30:40) and (Foucault 1977: 45, 1980: 7)."
) == "So [1, vol. 2: 45], [2, at 1:30:40] and [1, p. 45; 2, p. 7]."
