// Dashes stand for the authors of the entry above, which may not be above them in the new order.
import ./helpers { catalog_of, in_full }

test "every reply names the authors that dashes stood for" {
  listed: List<Text> = [
    "Adams, Beth. 2018. Ants.",
    "Smith, John, ed. 2019. Wasps.",
    "———. 2021. Bees.",
    "———, and Kim Lee. 2022. Flies.",
    "———. 2023. Gnats.",
    "Wu, J. (2017). Moths.",
    "---. (2020). Midges.",
    "---. (2020). Midges.",
  ]
  written = "So (Adams 2018; Smith 2021; Smith 2019), (Wu 2020) and (Smith and Lee 2023)."
  expect in_full(written, listed) == """
    So [1–3], [4] and [5].
    REF 1 Adams, Beth. 2018. Ants.
    REF 2 Smith, John. 2021. Bees.
    REF 3 Smith, John, ed. 2019. Wasps.
    REF 4 Wu, J. (2020). Midges.
    REF 5 Smith, John, and Kim Lee. 2023. Gnats.
    QUERY uncited entry 4: Smith, John, and Kim Lee. 2022. Flies.
    QUERY uncited entry 6: Wu, J. (2017). Moths.
    MERGED entry 8 into entry 7: Wu, J. (2020). Midges.
    DONE
    """
}

// Expects the last entry to come back as `printed`, and that to have the same authors by itself.
fn expect_printed(listed: [Str], printed: Str) {
  entry = catalog_of(listed).entries[listed.size - 1]
  expect entry.text == printed
  expect catalog_of([printed]).entries[0].reference?.authors == entry.reference?.authors
}

test "the authors are as written above, without their role, and no period is doubled" {
  (above, authors) = each(
    ("Smith, John. 2019", "Smith, John"),
    ("Smith, John A., ed. 2019", "Smith, John A."),
    ("Smith, John, and Kim Lee, eds. 2019", "Smith, John, and Kim Lee"),
    ("Smith, John, ed., and Kim Lee, trans. 2019", "Smith, John, and Kim Lee"),
    ("Smith, John, ed. and trans. 2019", "Smith, John"),
    ("Smith, Ed. 2019", "Smith, Ed"),
    ("Smith, Ed, ed. 2019", "Smith, Ed"),
    ("Smith, John, Jr. 2019", "Smith, John, Jr."),
    ("Smith, J.-P. (Ed.). (2019)", "Smith, J.-P."),
    ("Smith, J. (ed.) & Lee, K. (ed.), 2019", "Smith, J. & Lee, K."),
    ("Smith, J., et al. (Eds.) (May 2019)", "Smith, J., et al."),
    ("Smith ED, Lee K, editors. 2019", "Smith ED, Lee K"),
    ("Smith J. 2019", "Smith J"),
    ("Marx, Karl. [1867] 1976", "Marx, Karl"),
    ("Marx, K. ([1867] 1976)", "Marx, K."),
    ("- Mül\u{ad}ler,  C. (2019)", "Mül\u{ad}ler,  C."),
    ("[3] *Wu, J. (2019)", "Wu, J."),
    ("’t Hooft, G. (2019)", "’t Hooft, G."),
    ("The World Bank. (2019)", "The World Bank"),
    ("Ministry of Health (Kenya). (2019)", "Ministry of Health (Kenya)"),
    ("GBD 2019 Collaborators (2020)", "GBD 2019 Collaborators"),
  )
  for dashes in ["———", "⸻", "---", "— — —", "____"] {
    for rest in [". 2021. Bees.", " (2021). Bees.", ", ed. 2021. Bees.", " (Ed.). (2021). Bees."] {
      printed = "{authors}{rest}".replace("..", ".")
      expect_printed(["{above}. Ants.", "{dashes}{rest}"], printed)
      expect_printed(["{above}. Ants.", "{dashes}, ed. 2020.", "{dashes}{rest}"], printed)
    }
  }
}

test "whatever follows the dashes stays apart from the authors" {
  (written, printed) = each(
    ("———., & Lee, K. (2021).", "Wu, J., & Lee, K. (2021)."),
    ("———and K. Lee (2021).", "Wu, J. and K. Lee (2021)."),
    ("——— et al. (2021).", "Wu, J. et al. (2021)."),
    ("——— . 2021.", "Wu, J. 2021."),
    ("———2021.", "Wu, J. 2021."),
  )
  expect_printed(["Wu, J. (2019).", written], printed)
}

test "a bullet stays, and so do the dashes of an unreadable entry" {
  entry = each("- Lee, K. (2021).", "— hooks, b. (2021).", "- .NET Team (2021).", "———. Bees.")
  expect_printed(["Wu, J. (2019).", entry], entry)
}

test "dashes before \"with\" are written out but not read, and below an unreadable entry neither" {
  listed: List<Text> = [
    "Smith, John. 2019. Wasps.",
    "——— with Kim Lee. 2021. Bees.",
    "———. Letters.",
    "———. 2023. Gnats.",
  ]
  expect in_full("So (Smith 2019, 2021, 2022).", listed, ["entry 3: Smith, 2022"]) == """
    So (Smith [1], 2021, [2]).
    REF 1 Smith, John. 2019. Wasps.
    REF 2 ———. Letters.
    QUERY missing line 1: Smith, 2021
    ANSWERED line 1 entry 3: Smith, 2022
    QUERY uncited entry 2: Smith, John with Kim Lee. 2021. Bees.
    QUERY unreadable entry 4: ———. 2023. Gnats.
    DONE
    """
}

// README.md gives these as limits.
test "before a period, dashes may be written out but not read, or read but not written out" {
  (written, printed, surnames) = each(
    ("———. Letters. 2021.", "Wu, J. Letters. 2021.", "letters"),
    ("——— ., and K. Lee. 2021.", "——— ., and K. Lee. 2021.", "wu; lee"),
  )
  entry = catalog_of(["Wu, J. (2019).", written]).entries[1]
  expect entry.text == printed
  expect entry.reference?.authors.names.map(name => name.surname).join("; ") == surnames
}
