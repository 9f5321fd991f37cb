# Reviews

## 2027-01-08, after "ibid."

I sent the built server about 170 small papers: "ibid." with odd pages, neighbors and answers, prose that looks like a date or a page, namesakes, near duplicates, and the server's own kind of output. I found nothing wrong with 6,000 jumbles sent with and without line breaks, the quota on repeats at exactly 1 MiB and one repeat over, 10,000 references, papers of nearly 8 MiB (each under a second), six clients at once, or input that's malformed or cut short.

### Bugs, worst first

Each of these ends with `DONE`, and has no query about the text.

**1. The reordered list credits a work to the wrong author.**

    REF Adams, Beth. 2018. Ants.
    REF Smith, John. 2019. Wasps.
    REF ———. 2021. Bees.
    TEXT So (Adams 2018; Smith 2021; Smith 2019).

The list should show that "Bees" is Smith's. Dashes stand for the authors above (NOTES.md), so the list that comes back says that Adams wrote it. It can happen to any Chicago list that repeats an author.

    REF 1 Adams, Beth. 2018. Ants.
    REF 2 ———. 2021. Bees.
    REF 3 Smith, John. 2019. Wasps.

**2. A year that starts a remark is deleted, and may cite another work.**

    REF World Bank. (2019). Work.
    REF World Bank. (2020). Trade.
    TEXT Incomes rose (World Bank, 2020; 2019 prices).

It should give `([1]; 2019 prices)`, with entry 1 queried as uncited, by rules 5 and 6. It gave `([1–2] prices)`, and put the 2019 work in the list. `(World Bank, 2020; 2020 prices)` gave `([1] prices)`. A comma in place of the semicolon does the same, and an `(ibid., p. 3)` after that gave `[2, p. 3]`, the wrong work.

**3. The end of one work's pages is put after another work's number.**

    REF Adams, B. (2018). Ants.
    REF Lee, K. (2020). Moths.
    TEXT So (Adams 2018). (Lee 2020; Adams 2018, Fig. 2A–D)

All of "2A–D" should stay with Adams, by rule 4, as in `[1, Fig. 2A–D; 2]`. It gave `([1, Fig. 2A; 2]–D)`. Likewise, `para. 4(b)` gave `([1, para. 4; 2](b))`, and `pp. 45 et seq.` gave `([1, pp. 45; 2] et seq.)`.

**4. A citation of one listed author gets another's number.**

    REF Smith, John. 2019. Ants.
    REF Smith, Jane. 2020. Bees.
    TEXT (Jane Smith 2019)

It should be queried as missing, since Jane has no work of 2019. It is if she isn't listed. It gave `[1]`, John's work, and her name was gone. If her 2020 work is also cited, the paper has no query at all.

**5. The first word of a remark becomes a page.**

    REF Adams, B. (2018). Ants.
    TEXT So (Adams 2018, p. 4—30 patients died). Again (ibid.).

It should give `So ([1, p. 4]—30 patients died). Again [1, p. 4].`, by rule 6, and as `p. 4: 30 patients died` is read. It gave `So ([1, p. 4—30] patients died). Again [1, p. 4—30].` Likewise, `p. 4. 30 patients died` gave `([1, p. 4. 30] patients died)`, and `p. 4—I disagree` gave `([1, p. 4—I] disagree)`.

**6. APA's "in press-a" isn't read.**

    REF Lee, K. (in press-a). A.
    REF Lee, K. (in press-b). B.
    TEXT (Lee, in press-a; Lee, in press-b)

It should give `[1–2]`, since README.md takes APA references, and "in press" and "n.d.-a" are both read. Both entries were queried as unreadable. The text stayed with no query, so `ANSWER entry 1: Lee, in press-a` came back unused.

### For the owner to decide

README.md or NOTES.md names each of these gaps, and some were settled by earlier tickets. Each can put a wrong citation in print with no query about it.

- **An "ibid." whose own page isn't read gets the earlier page.** After `(Adams, 2018, p. 4)`, the everyday `(ibid. 45)` gives `([1, p. 4] 45)`, and `(ibid., 45.)` gives `([1, p. 4], 45.)`. So do `45 n. 3`, `§§ 3–4` and `line 12` after the comma. Should it be queried, or repeat nothing?
- **An "ibid." passes over a citation that isn't read.** After Adams, `(Lee, op. cit., p. 3) (ibid.)` gives the "ibid." Adams's number, and so does `(Lee, submitted) (ibid., p. 9)`. After `(Adams 2018, p. 4)` and a bare `(p. 7)`, it gets p. 4.
- **`ANSWER entry 3: ibid.` reaches every queried "ibid.".** With that and `entry 2: Brown, 2001`, `(Brown 2001, p. 3) (ibid.)` gives the "ibid." entry 3 with Brown's page. The page is the open question in NOTES.md.
- **Different works can be merged,** with only a `MERGED` line to show it. Smith's chapters "E. coli in soil" (2019a) and "E. faecalis in water" (2019b) got one number under their book's DOI, since a title ends at its first period. So did `Smith, John. 2019. Editorial.` and `Smith, Jane. 2019. Editorial.`
- **The end of a list of authors, or of a name, can get someone else's number.** If only Brown's own work of 2019 is listed, `(Green, Brown 2019)` gives `(Green, [1])`. "Brown, Smith and Jones (2019)", "(University of Washington, 2019)" and "(in May 1996)" get numbers as README.md says.
- **A second work can be dropped.** `(Lee 2018/2019)` is read as a reprint, and cites only 2019 even if both years are listed. `Park et al. 2019a, b showed` cites only 2019a.
