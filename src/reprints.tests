// A reprint's two years, which may be written in several ways.
import ./helpers { answer, classics }

expect answer(
  "Marx ([1867] 1976) says so (Marx [1867] 1976, 125), twice (Marx 1976; Marx 1867/1976)."
) == "Marx [1] says so [1, p. 125], twice [1]."

expect answer("Mauss (1990[1925]) differs (Weber [1922] 1978, 2:956; Mauss 1990 [1925]: 13).")
  == "Mauss [1] differs [1, p. 13; 2, at 2:956]."

expect answer("So (Durkheim [1912] 1995, 44; Marx 1867).") == """
  So (Durkheim [1912] 1995, 44; Marx 1867).
  QUERY missing line 1: Durkheim, 1912/1995, p. 44
  QUERY missing line 1: Marx, 1867
  """

expect answer("So (Marx 1976 [1867]).", classics + ["Marx, K. (1867/1976). Capital."])
  == "So [1].\nMERGED entry 6 into entry 3: Marx, K. (1867/1976). Capital."
