# Reviews

## 2027-01-08, after "ibid."

I sent the built server about 170 small papers: "ibid." with odd pages, neighbors and answers, prose that looks like a date or a page, namesakes, near duplicates, and the server's own kind of output. I found nothing wrong with 6,000 jumbles sent with and without line breaks, the quota on repeats at exactly 1 MiB and one repeat over, 10,000 references, papers of nearly 8 MiB (each under a second), six clients at once, or input that's malformed or cut short.

### Bugs, worst first

Each of these ends with `DONE`, and has no query about the text.

**1. The reordered list credits a work to the wrong author.**

    REF Adams, Beth. 2018. Ants.
    REF Smith, John. 2019. Wasps.
    REF ———. 2021. Bees.
    TEXT So (Adams 2018; Smith 2021; Smith 2019).

The list should show that "Bees" is Smith's. Dashes stand for the authors above (NOTES.md), so the list that comes back says that Adams wrote it. It can happen to any Chicago list that repeats an author.

    REF 1 Adams, Beth. 2018. Ants.
    REF 2 ———. 2021. Bees.
    REF 3 Smith, John. 2019. Wasps.

**2. A year that starts a remark is deleted, and may cite another work.**

    REF World Bank. (2019). Work.
    REF World Bank. (2020). Trade.
    TEXT Incomes rose (World Bank, 2020; 2019 prices).

It should give `([1]; 2019 prices)`, with entry 1 queried as uncited, by rules 5 and 6. It gave `([1–2] prices)`, and put the 2019 work in the list. `(World Bank, 2020; 2020 prices)` gave `([1] prices)`. A comma in place of the semicolon does the same, and an `(ibid., p. 3)` after that gave `[2, p. 3]`, the wrong work.

**3. The end of one work's pages is put after another work's number.**

    REF Adams, B. (2018). Ants.
    REF Lee, K. (2020). Moths.
    TEXT So (Adams 2018). (Lee 2020; Adams 2018, Fig. 2A–D)

All of "2A–D" should stay with Adams, by rule 4, as in `[1, Fig. 2A–D; 2]`. It gave `([1, Fig. 2A; 2]–D)`. Likewise, `para. 4(b)` gave `([1, para. 4; 2](b))`, and `pp. 45 et seq.` gave `([1, pp. 45; 2] et seq.)`.

**4. A citation of one listed author gets another's number.**

    REF Smith, John. 2019. Ants.
    REF Smith, Jane. 2020. Bees.
    TEXT (Jane Smith 2019)

It should be queried as missing, since Jane has no work of 2019. It is if she isn't listed. It gave `[1]`, John's work, and her name was gone. If her 2020 work is also cited, the paper has no query at all.

**5. The first word of a remark becomes a page.**

    REF Adams, B. (2018). Ants.
    TEXT So (Adams 2018, p. 4—30 patients died). Again (ibid.).

It should give `So ([1, p. 4]—30 patients died). Again [1, p. 4].`, by rule 6, and as `p. 4: 30 patients died` is read. It gave `So ([1, p. 4—30] patients died). Again [1, p. 4—30].` Likewise, `p. 4. 30 patients died` gave `([1, p. 4. 30] patients died)`, and `p. 4—I disagree` gave `([1, p. 4—I] disagree)`.

**6. APA's "in press-a" isn't read.**

    REF Lee, K. (in press-a). A.
    REF Lee, K. (in press-b). B.
    TEXT (Lee, in press-a; Lee, in press-b)

It should give `[1–2]`, since README.md takes APA references, and "in press" and "n.d.-a" are both read. Both entries were queried as unreadable. The text stayed with no query, so `ANSWER entry 1: Lee, in press-a` came back unused.

### For the owner to decide

README.md or NOTES.md names each of these gaps, and some were settled by earlier tickets. Each can put a wrong citation in print with no query about it.

- **An "ibid." whose own page isn't read gets the earlier page.** After `(Adams, 2018, p. 4)`, the everyday `(ibid. 45)` gives `([1, p. 4] 45)`, and `(ibid., 45.)` gives `([1, p. 4], 45.)`. So do `45 n. 3`, `§§ 3–4` and `line 12` after the comma. Should it be queried, or repeat nothing?
- **An "ibid." passes over a citation that isn't read.** After Adams, `(Lee, op. cit., p. 3) (ibid.)` gives the "ibid." Adams's number, and so does `(Lee, submitted) (ibid., p. 9)`. After `(Adams 2018, p. 4)` and a bare `(p. 7)`, it gets p. 4.
- **`ANSWER entry 3: ibid.` reaches every queried "ibid.".** With that and `entry 2: Brown, 2001`, `(Brown 2001, p. 3) (ibid.)` gives the "ibid." entry 3 with Brown's page. The page is the open question in NOTES.md.
- **Different works can be merged,** with only a `MERGED` line to show it. Smith's chapters "E. coli in soil" (2019a) and "E. faecalis in water" (2019b) got one number under their book's DOI, since a title ends at its first period. So did `Smith, John. 2019. Editorial.` and `Smith, Jane. 2019. Editorial.`
- **The end of a list of authors, or of a name, can get someone else's number.** If only Brown's own work of 2019 is listed, `(Green, Brown 2019)` gives `(Green, [1])`. "Brown, Smith and Jones (2019)", "(University of Washington, 2019)" and "(in May 1996)" get numbers as README.md says.
- **A second work can be dropped.** `(Lee 2018/2019)` is read as a reprint, and cites only 2019 even if both years are listed. `Park et al. 2019a, b showed` cites only 2019a.

## 2027-01-08, a second look

The code is as it was for the review above, so its bugs still stand. This one looked mostly at how the reference list's authors are read. I sent the built server about 370 small papers: groups' names, suffixes, particles, lower-case names, odd dates, markup, and brackets that never close. I found nothing wrong with a paper sent a byte at a time, a client that falls silent, a shutdown in mid-paper and a restart, lists of 3,000 authors, or 5,000 citations in one pair of parentheses (each large paper took under a second).

### Bugs, worst first

Bugs 1 to 5 print a wrong number, with no query about the text.

**1. A group is taken for another if their names differ by a last word such as "UK".**

    REF UNICEF. (2019). Children.
    REF UNICEF UK. (2020). Schools.
    TEXT (UNICEF UK, 2019; UNICEF, 2020)

Both should be queried as missing, since neither group has a work of that year, and a group has to be cited as it's listed (NOTES.md). "(UNICEF Kenya, 2019)" is. It gave `[1–2]`, each the other group's work, with no query at all. Likewise:
- `UNICEF. (2019). Annual report.` and `UNICEF UK. (2019). Annual report.` were merged, and both citations got `[1]`. They're two works, and rule 2 gives each its own number. With different titles, the exact `(UNICEF UK, 2019)` was queried as ambiguous.
- With `US EPA. (2019). A.`, the prose `in the US (2019)` gave `in the US [1]`, while the exact `(US EPA, 2019)` was queried as missing. So was `(US FDA, 2019)` with its own entry.

**2. A citation that fits two references gets a number, if a coauthor's name is unusual.**

    REF Wu K, Smith J 3rd, Lee L. 2019. Ants.
    REF Wu K, Ho P, Lee L. 2019. Bees.
    TEXT (Wu et al. 2019)

It should be left as written and queried as ambiguous, by SPEC.md, and it is without the "3rd". It gave `[1]` for "Bees", and called "Ants" uncited. If "Ants" is the only entry, the citation is queried as missing. These lists of authors got "Bees" the number too:
- `Wu K, Smith JABC, Lee L` and `Wu K, Smith J-PA, Lee L`
- `Wu K, Ho P, Lee L, for the ABC Study Group`
- `Wu, Ken, Li Ho, and Ana do Carmo` and `Wu, Ken, Li Ho, and the ABC Study Group`

**3. An author whose name has a digit becomes a page, and its year goes to the author before.**

    REF Lee, K. (2020). Moths.
    REF Lee, K. (2019). Flies.
    REF G20. (2019). Declaration.
    TEXT So (Lee, 2020, p. 4; G20, 2019).

It should give `So [1, p. 4; 2].` with the G20's work as 2, which it is if Lee has no page. It gave `So [1, p. 4; G20; 2].` with Lee's "Flies" as 2, and called the G20's uncited. "3M" does the same. Without "Flies", it gave `(Lee, [1, p. 4; G20], 2019)` and queried "Lee, 2019", which the author never wrote.

**4. A lower-case author in a Chicago list can't be cited.**

    REF hooks, bell. 1994. Teaching.
    REF Lee, Kim. 2020. Moths.
    TEXT (Lee 2020) then (hooks 1994, 12) and (ibid., 14)

It should give `[1] then [2, p. 12] and [2, p. 14]`, since README.md takes Chicago references, and APA's `hooks, b. (1994).` can be cited. It gave `[1] then (hooks 1994, 12) and [1, p. 14]`, so hooks's page went to Lee. Her entry was called uncited, and there's no query that an answer could settle. With `boyd, danah, and Kate Crawford. 2012.`, `(boyd and Crawford 2012)` was queried as "Crawford, 2012".

**5. A count after a listed name is replaced by a number.**

    REF China. (2020). Census.
    TEXT Cases rose in China (2020 patients) and Peru (1500 patients).

It should come back unchanged, by rule 6. It gave `China ([1] patients)`, so the count is lost and an uncited work is listed. With Lee's works of those years, `the Lee (2015 km long) river` gave `([1] km long)`, and `Lee (2020–present)` gave `Lee ([1]–present)`. This is akin to bug 2 above, but needs no other citation beside it.

**6. Sound citations are queried as missing.** Each fits its only entry, so it should get `[1]`. An answer can settle these.

| Entry | Citation |
|-|-|
| `Smith, John, and Bin Wang. 2019. A.`, and likewise Di, Da, Le or Della Wang | `(Smith and Wang 2019)` |
| `Smith, John, and Ana Lloyd Jones. 2019. A.` | `(Smith and Lloyd Jones 2019)` |
| `Smith, J., IV, & Wu, K. (2019). A.` | `(Smith & Wu, 2019)` |
| `Smith, J., & Food and Drug Administration. (2019). A.` | `(Smith & Food and Drug Administration, 2019)` |
| `UNICEF, WHO, & World Bank. (2019). A.` | `(UNICEF et al., 2019)` |
| `OECD/FAO. (2019). A.` | `(OECD/FAO, 2019)` |

In the third row, `(Smith et al. 2019)` got the number, though the work has only two authors.

**7. A name that starts with "The" stays in the text.** With `The Lancet. (2019). A.`, `So (The Lancet, 2019).` should give `So [1].`, as any other group does. It gave `So (The Lancet, [1]).`, with no query.

### For the owner to decide

Each of these follows from a rule or a gap in README.md or NOTES.md, and has no query about the text.

- **A bracket that's never closed takes names out of later sentences.** After `The dose was low (see below.`, the next line's `Lee et al. 2020 showed that` gives `[1] showed that`. It lasts until a blank line. Should an unclosed bracket be queried?
- **Ascending order can change the meaning.** Once Adams is 1, `(Lee 2020; Adams 2018, respectively)` gives `([1–2], respectively)`, which swaps the two. `(Lee 2020; Adams 2018, Introduction)` gives `([1–2], Introduction)`, which no longer says whose it is. So do "back cover" and "my translation".
- **Data after a year is labeled as pages.** `(Adams 2018: 0.45; Lee 2020: 0.30)` gives `[1, pp. 0.45; 2, pp. 0.30]`, and `(Adams 2018, H1N1)` gives a page "H1N1".
- **Groups that differ only in brackets are merged.** `Ministry of Health (Kenya). (2019). Annual report.` and the same for Uganda count as one work, with only a `MERGED` line to show it.
- **A detached letter is ignored.** If only 2019a is listed, `(Smith, 2019 b)`, `(Smith, 2019-b)` and `(Smith 2019(b))` get its number, as in `([1] b)`.
