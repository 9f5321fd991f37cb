import ./helpers { answer, insects }

expect answer(
  "Known [3] (Brown, 2001) and [1, 4–6], on [0, 1], CI [1.2, 3.4] (Lee, 2018), as Wu [2020] says.",
  insects,
) == """
  Known [3] (Brown, 2001) and [1, 4–6], on [0, 1], CI [1.2, 3.4] [1], as Wu [2] says.
  QUERY numbered line 1: [3]
  QUERY missing line 1: Brown, 2001
  QUERY numbered line 1: [1, 4–6]
  """
