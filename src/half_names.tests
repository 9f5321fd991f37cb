// A listed name may be just the end of the name that was written.
import ./helpers { answer, insects }

expect answer(
  "So (Kenya Ministry of Health, 2017), (Jane Smith 2019, 4) and (John Wu, 2020; Lee, 2018).",
  insects,
) == """
  So (Kenya Ministry of Health, 2017), (Jane Smith 2019, 4) and (John Wu, 2020; [1]).
  QUERY missing line 1: Kenya Ministry of Health, 2017
  QUERY missing line 1: Jane Smith, 2019, p. 4
  QUERY missing line 1: John Wu, 2020
  """

expect answer(
  "So (John Smith 2019), (J. Wu, 2020), (See Lee 2018) and (Source: Ministry of Health, 2017), "
    + "says John Wu (2020).",
  insects,
) == "So [1], [2], (See [3]) and (Source: [4]), says John Wu [2]."
