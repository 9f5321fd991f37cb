// After a first author who's a person, each coauthor counts as one, however unusual the name.
import ./helpers { answer }

test "a citation that fits several works is ambiguous, whoever their coauthors are" {
  listed: List<Text> = [
    "Wu K, Smith J 3rd, Lee L. 2019. Ants.",
    "Wu K, Ho P, Lee L. 2019. Bees.",
    "Wu K, Smith JABC, Lee L. 2019. Flies.",
    "Wu K, Ho P, for the ABC Study Group. 2019. Gnats.",
    "Wu, Ken, Li Ho, and Ana do Carmo. 2019. Moths.",
    "Wu K, Smith J 3rd. 2019. Wasps.",
    "Wu K, Smith J-PA, Lee L. 2020. Midges.",
  ]
  expect answer("So (Wu et al. 2019) and (Wu et al. 2020).", listed) == """
    So (Wu et al. 2019) and [1].
    QUERY ambiguous line 1 entries 1,2,3,4,5: Wu et al., 2019
    """
}
