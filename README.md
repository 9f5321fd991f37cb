# Citations Into House Order

Authors cite by name and year, as in "(Adams, 2018)", but the journal prints numbers, as in "[2]". This server makes that change for the editorial office. You send it a paper's reference list and text over TCP, and it sends back the numbered text and the list in order of first mention. If it can't tell which work a citation means, it leaves the citation as written and sends a query, which you can answer.

Some mistakes raise no query, so read [What to proofread](#what-to-proofread) before you print a paper.

## Converting a paper

Build the server and start it. It saves nothing, and has no sign-in or encryption, so keep it on a network that you trust.

    stet build
    tmp/main --listen 127.0.0.1:9000

Then send it a paper from bash, in another terminal. Each entry of the reference list goes on a `REF` line, and each line of the manuscript on a `TEXT` line.

```bash
exec 3<>/dev/tcp/127.0.0.1/9000
cat >&3 <<'PAPER'
REF Adams, B. (2018). Ants.
REF Lee, K. (2020a). Moths.
REF Lee, K. (2020b). Flies.
REF Smith, J., Jones, K., & Wu, L. (2019). Wasps.
REF World Health Organization. (2019). Report.
REF Adams B. 2018. Ants.
TEXT Smith et al. (2019, p. 4) counted wasps.
TEXT Insects vary (Adams, 2018; Lee, 2020a; Smith et al., 2019).
TEXT Some fly (Lee, 2020; WHO, 2019), and score in [1, 5].
END
PAPER
cat <&3
```

The server replies with the text, the numbered list and its queries.

```text
TEXT Smith et al. [1, p. 4] counted wasps.
TEXT Insects vary [1–3].
TEXT Some fly (Lee, 2020; WHO, 2019), and score in [1, 5].
REF 1 Smith, J., Jones, K., & Wu, L. (2019). Wasps.
REF 2 Adams, B. (2018). Ants.
REF 3 Lee, K. (2020a). Moths.
QUERY ambiguous line 3 entries 2,3: Lee, 2020
QUERY missing line 3: WHO, 2019
QUERY numbered line 3: [1, 5]
QUERY uncited entry 3: Lee, K. (2020b). Flies.
QUERY uncited entry 5: World Health Organization. (2019). Report.
MERGED entry 6 into entry 1: Adams B. 2018. Ants.
DONE
```

Line 3 has three queries. "Lee, 2020" fits both the second and the third entry that you sent, "WHO, 2019" fits none, and a reader could take the author's own "[1, 5]" for a citation. The sixth entry duplicates the first, so the two count as one work.

## Answering its queries

Send the whole paper again, with `ANSWER` lines between the references and the text. Copy the quotation after each colon from its query.

```bash
exec 3<>/dev/tcp/127.0.0.1/9000
cat >&3 <<'PAPER'
REF Adams, B. (2018). Ants.
REF Lee, K. (2020a). Moths.
REF Lee, K. (2020b). Flies.
REF Smith, J., Jones, K., & Wu, L. (2019). Wasps.
REF World Health Organization. (2019). Report.
REF Adams B. 2018. Ants.
ANSWER line 3 entry 3: Lee, 2020
ANSWER entry 5: WHO, 2019
ANSWER keep: [1, 5]
TEXT Smith et al. (2019, p. 4) counted wasps.
TEXT Insects vary (Adams, 2018; Lee, 2020a; Smith et al., 2019).
TEXT Some fly (Lee, 2020; WHO, 2019), and score in [1, 5].
END
PAPER
cat <&3
```

This time no query is left.

```text
TEXT Smith et al. [1, p. 4] counted wasps.
TEXT Insects vary [1–3].
TEXT Some fly [4–5], and score in [1, 5].
REF 1 Smith, J., Jones, K., & Wu, L. (2019). Wasps.
REF 2 Adams, B. (2018). Ants.
REF 3 Lee, K. (2020a). Moths.
REF 4 Lee, K. (2020b). Flies.
REF 5 World Health Organization. (2019). Report.
ANSWERED line 3 entry 3: Lee, 2020
ANSWERED line 3 entry 5: WHO, 2019
ANSWERED line 3 keep: [1, 5]
MERGED entry 6 into entry 1: Adams B. 2018. Ants.
DONE
```

- **`keep`** leaves the text as it would be with the query.
- **`entry e`** makes the citation cite that entry's work, whatever its names and year. A merged entry stands for the work that it joined, and an unreadable one is a work of its own. It never covers a numbered query, and covers an authorless one only if it gives a line.
- **`line l`** before either limits the answer to the queries of that line. Both l and e are one to nine digits, above zero.

An answer covers the queries about the text that have exactly its quotation, apart from invisible characters and the spaces around it. A quotation without pages also covers that citation with any pages. If several answers cover a query, one with a line is preferred, then one with pages, and then the last that was sent.

An answered citation's authors stay if the sentence needs them, or one of their dates gets no number. Otherwise the number replaces all the names that the query quoted, unless a word other than "see", "also", "e.g." or "cf." stands directly before them, as in "(Dept. of Health, [1])". A comma, a colon or a semicolon sets a word off. No word before an authorless date is replaced.

An entry for a citation also settles the queries of any "ibid." that follows it, unless that has an answer of its own, or follows parentheses that cite several works. Each comes back as `ANSWERED`. `entry 3: ibid.` covers every queried "ibid." in the paper, so it usually needs a line.

## The protocol

A connection carries one paper, in lines of plain UTF-8 that end with LF or CR LF. Send a `REF` line for each reference, any `ANSWER` lines, a `TEXT` line for each line of the manuscript, and `END`. A reference starts with its authors and then its date, as in the APA, Harvard, Chicago and CSE author-date styles. If dashes stand for the authors above, every reply has those authors in their place, and they count toward the paper's size.

| Reply | Meaning |
|-|-|
| `TEXT …` | A converted line. It's sent at once, unless a citation may run on into the next. |
| `REF n …` | The work that has the number n. |
| `QUERY missing line l: …` | The citation fits no reference. |
| `QUERY ambiguous line l entries a,b: …` | It fits several works. |
| `QUERY authorless line l: …` | A date in parentheses has no author beside it. |
| `QUERY numbered line l: …` | The manuscript has its own `[3]` or `[1, 4–6]`: whole numbers from 1 to 999, with commas, hyphens, en dashes or spaces between them. It stays as written. |
| `ANSWERED line l entry e: …`, `ANSWERED line l keep: …` | An answer settled one of those queries. It takes the query's place, and has its line and quotation. |
| `QUERY uncited entry e: …` | No citation was matched to this work. |
| `QUERY unreadable entry e: …` | The entry doesn't start with authors and a date, and no answer gave it a number. |
| `MERGED entry e into entry f: …` | The entry duplicates an earlier one. |
| `QUERY unused answer a: …` | The answer settled no query. |
| `DONE` | The paper is complete. Don't use a result that lacks this line. |
| `ERROR …` | The paper was abandoned. An answer that's misplaced, isn't understood or names no entry is one such error. |

Lines, entries and answers are counted from 1, as they were sent. Either of the last two replies closes the connection.

A line may have 64 KiB, and a paper 8 MiB, 10,000 references, 10,000 answers and 10,000 queries about its text, including those that are answered. Its "ibid." may repeat 1 MiB of pages in all. src/quotas.stet has the other quotas. A client may be silent for a minute. The server takes about four papers at a time for each GiB of memory, and turns further clients away.

## What it converts

Works are numbered in the order that they're written, and printed in ascending order within their brackets. Two or more consecutive numbers make a range, but a work with pages stays out of it. Pages that have no label gain one.

| Written | Printed |
|-|-|
| `(Smith & Jones, 2019)` | `[1]` |
| `Smith and colleagues' (2019)` | `Smith and colleagues' [1]` |
| `by Smith et al. 2019` | `by Smith et al. [1]` |
| `by Smith et al. 2019a, b.` | `by Smith et al. [1–2].` |
| `(Lee, 2018, 2020a, b)` | `[1–3]` |
| `(Lee 2018: 45; World Bank, n.d.)` | `[1, p. 45; 2]` |
| `(Lee 2018, 2:45)`, `(Lee 2018, vol. 2: 45)` | `[1, at 2:45]`, `[1, vol. 2: 45]` |
| `(Lee, 2018, p45)` | `[1, p45]` |
| `(Lee 2018, 45 n. 3)`, `(Lee 2018, Fig. 2A–D)` | `[1, p. 45 n. 3]`, `[1, Fig. 2A–D]` |
| `(Marx [1867] 1976, 125)` | `[1, p. 125]` |
| `(see Lee, 2018, for a review)` | `(see [1], for a review)` |
| `(Lee, 2018, p. 4) … (ibid.) … (see ibid., 9)` | `[1, p. 4] … [1, p. 4] … (see [1, p. 9])` |

A reprint's date may be `1867/1976`, `[1867] 1976` or `1976 [1867]`, and in a reference also `(1867) 1976` or `[1867] (1976)`. The year that stands where 1867 does has to be the earlier one if it's in brackets. It may be a span, such as `1921–22`, which counts as its first year.

"Ibid." is a citation if it starts a pair of parentheses, or follows a semicolon, "see", "see also" or "cf." inside one. It may be in any case, and may lack its period. It cites the same work as the citation just before it, even in an earlier paragraph, and its own pages need no comma, as in "(ibid. 45)". If that citation was queried, or there's none, it's queried too, as "ibid." with its own pages.
- **With no pages of its own, it repeats that citation's,** unless answers give the two different works. It repeats none if a remark follows before the next semicolon or closing bracket, as in "(ibid., esp. p. 9)", unless the remark has "emphasis", "italics" or "translation" and no figure.
- **After parentheses whose citations fit several works, it's ambiguous,** as in "(Adams, 2018; Wu, 2021) (ibid.)". Only its own answer settles that.

## Limits

### What to proofread

These mistakes can reach print with no query about the text. Often their only sign is a `QUERY uncited`, `QUERY unreadable` or `MERGED` line, so check each of those against the paper. An answer can't mend them, so correct the manuscript or the list, and send the paper again.

**A citation can get the wrong work's number.**
- Given names count only by their initials. If John and Jane Smith are both listed, "(Jane Smith 2019)" gets the number of John's work of that year.
- A short last word in capitals is taken for initials, so "UNICEF UK" and "UNICEF" can get each other's numbers.
- A lower-case word before a name isn't noticed. If a Washington has a work of 2019, "(University of Washington, 2019)" gives "(University of [1])".
- The first authors may be missed. In a sentence, the word before a comma counts as an author only if it's a listed surname, and the names end with "and" or "et al.". So if Brown isn't listed, "Brown, Smith and Jones (2019)" gets the number of Smith and Jones, and "(Brown, Smith 2019)" that of Smith. "Smith, Jones (2019)" and "Smith with Jones (2019)" are read as Jones alone.
- Some lists of authors can be counted in two ways, so an "et al." may fit the wrong work. "Wu, Ken, and Plato", "Wu, K., Smith, John", "Wu K, Smith, JA" and "Smith, J., & Food and Drug Administration" are each read as three authors, and "Wu, Ken, Bank of England, and Plato" as one organization. A list such as "Wu, K., & Plato" is counted correctly.
- After pages, a name with a digit, such as "G20" or "3M", is taken for a page. If Lee also has a work of 2019, "(Lee, 2020, p. 4; G20, 2019)" gives "[1, p. 4; G20; 2]", which cites Lee twice.
- A bare page may be taken for a year. The 2001 in "(Smith 2019, 2001)" cites another of Smith's works. It's a page only after a label or a colon, as the second page of "pp. 12, 2001", or in a list whose pages are already that high.
- An "ibid." only knows the citations that the server read. After "(Lee, submitted)", "(Lee, op. cit.)" or "(p. 7)", it gets the number and pages of the citation before that.
- An "ibid." after square brackets with several works gets the last one's number, as in "[Adams, 2018; Wu, 2021] (ibid.)".
- Different works of one year can be merged. That happens to John and Jane Smith's "Editorial", to the "Annual report" of "Ministry of Health (Kenya)" and "Ministry of Health (Uganda)", and to one author's "E. coli in soil" and "E. faecalis in water" under their book's DOI.

**A citation can be missed, wholly or in part.**
- Some forms stay as written, such as "(Lee, submitted)", "(Lee, c. 2018)", "(Lee; 2018)" and "(Lee, in press-a)". An entry that's dated "in press-a" is unreadable.
- An author who is listed as "hooks, bell" isn't found in "(hooks 1994)". List her as "hooks, b." instead.
- Other ways to point back stay as written, such as "(Adams, ibid.)", "ibidem", "op. cit." and a bare "(p. 7)".
- A series outside brackets needs a period directly after it. In "Park et al. 2019a, b showed", only the first date is read.
- "(Lee 2018/2019)" is read as a reprint, and cites only 2019 even if both years are listed.
- A letter that stands apart from its year is ignored. If only 2019a is listed, "(Smith, 2019 b)" gives "([1] b)".

**The author's own words can be taken for part of a citation.**
- A bracket that's never closed takes names out of the sentences that follow, up to the next blank line. After "(see below.", "Lee et al. 2020 showed" gives "[1] showed".
- Some prose is read as a name. "vitamin D. Smith (2019)" cites D. Smith, "(in May 1996)" cites a listed May, and "in the US (2019)" cites a listed US EPA.
- Some figures are read as a year. If China has a work of 2020, "(China 2020 patients)" and "China (2020 in all)" get its number.
- Some figures and words are read as pages. "(Adams 2018: 0.45)" gives "[1, pp. 0.45]", "(Adams 2018, H1N1)" gives "[1, p. H1N1]", and "(Adams 2018, p. 4—30 patients died)" gives "([1, p. 4—30] patients died)".

**The right numbers can still read badly.**
- Ascending order can change the meaning. If Adams already has number 1, "(Lee 2020; Adams 2018, respectively)" gives "([1–2], respectively)", which swaps the two.
- A remark after a comma may end up beside another work's number, unless it looks like pages. "(Lee 2020; Adams 2018, Introduction)" gives "([1–2], Introduction)", and "(Lee 2020; Adams 2018, Fig. 2A, B)" can give "([1, Fig. 2A; 2], B)".
- Pages that aren't read stay outside the brackets, so "(ibid., line 12)" gives "([1], line 12)".
- A name that starts with "The" stays in the text, so "(The Lancet, 2019)" gives "(The Lancet, [1])".
- An entry that starts with "——— ., and K. Lee", with a space before the period, keeps its dashes in the new list.

### Sound citations that are queried

An answer settles each of these queries.

- A citation is refused if its number would replace a name and leave a capitalized word or an initial before it, and is queried as missing. That catches "(Kenya Ministry of Health, 2017)" when only "Ministry of Health" is listed, but also "(John Wu, 2020)" for J. Wu, and "(Source World Bank, 2020)". To avoid that, write the name as it's listed, or set the word off with a comma, a colon or a semicolon.
- A year that runs on into a word may be a figure, as in "China (2020 patients)" or "(World Bank, 2020; 2019 prices)", so it's queried as missing. So is "Lee (2020 edition)", unless a comma follows the year. This applies inside brackets, to a year without a letter whose authors aren't directly before it there, if a space or a dash and then a lower-case word follow. The exceptions are its pages, "and", "or", "for", "on", "in", "among", "see", "cf." and "passim".
- If Brown is listed, "Unlike Brown, Smith and Jones (2019)" is read as three authors.
- "(Wu and García Márquez 2018)" is queried if the entry has long initials, as in "Wu K, García Márquez KABC".
- A coauthor's surname may be misread if it follows a given name, as in "Bin Wang" or "Ana Lloyd Jones". Then "(Smith and Wang 2019)" is queried. So is "(Wu & Smith 2018)" for a list that's counted as three, such as "Wu K, Smith, JA".
- Some organizations don't fit their own entries, such as "US EPA" and "OECD/FAO". Nor does "UNICEF et al." fit "UNICEF, WHO, & World Bank".
- Entries that start with "——— with Kim Lee" or "———. Letters. 2021" have their dashes written out, but don't fit a citation of the authors above.
- "(ibid., 2018)" is queried as a date with no author.

### Limits on answers and on large papers

- Citations that are quoted alike on one line get the same answer. To answer them differently, put them on separate lines.
- An `entry` answer replaces the whole date that its query quoted. "(Lee 2018-45)" is queried as the span "Lee, 2018–45". If the 45 is a page, correct the text instead of answering.
- One paper can hold up other clients, if it has hundreds of long, similar author lists.
- The entries that queries list have no quota. A paper whose queries list over about ten million may run out of memory, which closes its connection with no `ERROR`. That takes over a thousand "ibid." that each fit over a thousand works.

## What's proved

`stet prove` shows that the rules below hold for every paper that ends with `DONE`. They're about the references, answers, citations and pages as the server read them, and that reading is only tested. So they don't rule out a citation or a page that's missed, or a word of prose that's taken for a name or a date and replaced. A group, below, is a pair of parentheses with several citations.

**Numbers**
- A work's first mention takes the next number, starting at one. No later text changes that number, and no work has two.
- Without an answer, a citation with a date gets a work's number if it fits that work and no other, unless it's refused for a word before its name, or its year was read as one that may be a figure. To fit, the surnames and initials have to agree, in order, as far as both sides give them, and both lists have to allow the same number of authors. The years have to be equal, and so do their letters if the citation has one.
- Without an answer, a number never replaces what may be just the end of a name, as in "(Kenya Ministry of Health, 2017)". Such a citation is refused, and queried as missing, exactly if numbers would otherwise have replaced its authors.
- An "ibid." that no answer covers cites the same work as the last citation that the server read, and gets no number if that one has none, or ends a group in which several works were found. It changes no number, and adds no work to the list.
- Whatever the answers, an "ibid." only repeats pages of the work that it cites. If no pages or remark of its own were read, and the last citation got the same number, it repeats that one's.

**The text**
- A number takes the place of the citation's date or "ibid.", in brackets, with the pages directly after it.
- Authors are replaced only if they were read as standing inside the date's brackets, and all of their dates get numbers. No word before an "ibid." or an authorless date is replaced.
- A pair of brackets prints exactly the works that were cited there, in ascending order, in ranges that are as long as they can be. A work with pages is never inside a range.
- A queried citation's authors, date and pages stay as written, unless it's answered with an entry.
- Nothing else in the text changes, apart from the brackets, separators and spaces directly beside a numbered citation. Holding lines back loses and reorders no text.

**Queries and answers**
- A citation that's refused, may be a figure, or doesn't fit exactly one work, has one query. So does an "ibid." that follows a queried citation, a group in which several works were found, or nothing. The query is of the right kind, and uses up no number unless it's answered with an entry. An ambiguous one lists exactly the works that it fits, or that were found in that group. Queries are in the order of the text.
- Each pair of the manuscript's own numbered brackets, such as "[3]", has one query, and nothing else has a query of that kind. For a pair that's broken across lines, this is only tested.
- Answers don't affect what's queried, or in what order. Each query comes back once, as itself or as `ANSWERED`, and a citation that has no query cites the same work whatever the answers.
- A query that answers cover is settled by the one that's preferred. An "ibid." that none covers takes any entry that the citation before it was given, except after such a group. No other query is answered. The answers that settled none are reported as unused, in order.
- A citation that's answered with an entry gets the number of that entry's work.

**The list and the replies**
- An entry is merged exactly if an earlier work has an entry with the same DOI or wording, and none that differs from it in authors, year, DOI, title or a reprint's earlier year. A year's letter doesn't count, and a title counts only as far as its first period, comma or similar mark.
- An entry comes back as it was sent. If it has dashes for its authors, that's proved from its date on.
- The final list is in the order of the numbers. Every other entry is reported once, with the right reason: unreadable, merged into its work's first entry, or uncited.
- Every line of text that's read is converted. The converted lines and then the report are handed to the connection in order, as the replies given above.

The proofs show that the server follows its rules for fitting and merging, and not that those rules always find the right work. They don't tell Jane Smith from John Smith, for one.

## What's only tested

`stet test --scripts` tries the rest on examples and on generated papers, so an unusual paper could still break it.

**Reading the paper**
- Every citation is found, with all its authors and dates and no word or mark of the prose. A line is held back while a citation may run on.
- A list of pages stays whole, a volume stays with its page, and a reprint's two years stay together.
- Each reference is read, its coauthors are counted, and the authors that dashes stand for are written out.
- The server notices a year that may be a figure, and a word before a name that has a citation refused or keeps an answered citation's names in the text.
- Each "ibid." is found with its pages and remark, wherever the lines break. So is any group that it follows, with that group's works.
- The manuscript's own numbered brackets stay as written, are read whole wherever the lines break, and hold just the numbers and marks given above.
- Invisible characters change no number, merge or kind of query.

**Matching and printing**
- A reprint's earlier year counts in a fit, and titles are compared without their subtitles if one entry has none.
- The right neighbors share a pair of brackets, and authors stay if the sentence needs them.
- Bare pages gain the right label, and their semicolons become commas where they could be misread.
- A query words its citation correctly, with and without its pages, and gives the right line when lines were held back.

**The connection**
- Commands are told apart, `ANSWER` lines are read, and the list and the answers are handed on to the conversion. When answers are matched to queries, the right ones count as authorless.
- Errors, timeouts, shutdown and the quota on repeated pages work as described, and a paper within the quotas is accepted at all.

The tests generate whole papers, and compare every reply with a plain model, at many line widths and from several clients at once. They draw the reference list in four styles with near duplicates, eighteen forms of pages, groups of up to 21 citations, and "ibid." alone or in a group. Papers are also sent again with answers drawn from their queries. Jumbled citations are checked for lost pages, for the same result wherever the lines break, for the same queries once they're answered, and for the same list without their "ibid.". Other tests draw the spellings of a team's names, unusual coauthors, the words before a name or after a year, series of dates, volumes, the remarks that follow pages, and the manuscript's own numbers. Papers and jumbles are also tried with invisible characters scattered over them.

Quotas, indexes and arithmetic are checked at run time, where a failure ends only that connection.
