// Dashes stand for the authors of the entry above, which may not be above them in the new order.
import ./helpers { in_full }

test "every reply names the authors that dashes stood for" {
  listed: List<Text> = [
    "Adams, Beth. 2018. Ants.",
    "Smith, John, ed. 2019. Wasps.",
    "———. 2021. Bees.",
    "———, and Kim Lee. 2022. Flies.",
    "———. 2023. Gnats.",
    "Wu, J. (2017). Moths.",
    "---. (2020). Midges.",
    "---. (2020). Midges.",
  ]
  written = "So (Adams 2018; Smith 2021; Smith 2019), (Wu 2020) and (Smith and Lee 2023)."
  expect in_full(written, listed) == """
    So [1–3], [4] and [5].
    REF 1 Adams, Beth. 2018. Ants.
    REF 2 Smith, John. 2021. Bees.
    REF 3 Smith, John, ed. 2019. Wasps.
    REF 4 Wu, J. (2020). Midges.
    REF 5 Smith, John, and Kim Lee. 2023. Gnats.
    QUERY uncited entry 4: Smith, John, and Kim Lee. 2022. Flies.
    QUERY uncited entry 6: Wu, J. (2017). Moths.
    MERGED entry 8 into entry 7: Wu, J. (2020). Midges.
    DONE
    """
}
