# Citations Into House Order

A TCP server that converts a manuscript's author-and-year citations into numbered ones as the text streams through. It then returns the reference list in order of first mention, and queries for the author.

## Running it

    stet build
    tmp/main --listen 127.0.0.1:9000

It saves nothing, and has no sign-in or encryption, so keep it on a network that you trust. To send it a paper from bash:

```bash
exec 3<>/dev/tcp/127.0.0.1/9000
cat >&3 <<'PAPER'
REF Adams, B. (2018). Ants.
REF Lee, K. (2020a). Moths.
REF Lee, K. (2020b). Flies.
REF Smith, J., Jones, K., & Wu, L. (2019). Wasps.
REF Adams B. 2018. Ants.
TEXT Smith et al. (2019, p. 4) counted wasps.
TEXT Insects vary (Adams, 2018; Lee, 2020a; Smith et al., 2019).
TEXT Some fly (Lee, 2020; Brown, 2001).
END
PAPER
cat <&3
```

```text
TEXT Smith et al. [1, p. 4] counted wasps.
TEXT Insects vary [1–3].
TEXT Some fly (Lee, 2020; Brown, 2001).
REF 1 Smith, J., Jones, K., & Wu, L. (2019). Wasps.
REF 2 Adams, B. (2018). Ants.
REF 3 Lee, K. (2020a). Moths.
QUERY ambiguous line 3 entries 2,3: Lee, 2020
QUERY missing line 3: Brown, 2001
QUERY uncited entry 3: Lee, K. (2020b). Flies.
MERGED entry 5 into entry 1: Adams B. 2018. Ants.
DONE
```

## The protocol

A connection carries one paper, in lines of plain UTF-8 that end with LF or CR LF. Send a `REF` line for each reference, a `TEXT` line for each line of the manuscript, and `END`. A reference starts with its authors and then its date, as in the APA, Harvard, Chicago and CSE author-date styles.

| Reply | Meaning |
|-|-|
| `TEXT …` | A converted line. It's sent at once, unless a citation may run on into the next. |
| `REF n …` | The work that has the number n. |
| `QUERY missing line l: …` | The citation fits no reference. |
| `QUERY ambiguous line l entries a,b: …` | It fits several works. |
| `QUERY authorless line l: …` | A date in parentheses has no author beside it. |
| `QUERY uncited entry e: …` | No citation was matched to this work. |
| `QUERY unreadable entry e: …` | The entry doesn't start with authors and a date. |
| `MERGED entry e into entry f: …` | The entry duplicates an earlier one. |
| `DONE` | The paper is complete. Don't use a result that lacks this line. |
| `ERROR …` | The paper was abandoned. |

Lines and entries are counted from 1, as they were sent. Either of the last two replies closes the connection.

A line may have 64 KiB, and a paper 8 MiB, 10,000 references and 10,000 queried citations. src/quotas.stet has the other quotas. A client may be silent for a minute. The server takes about four papers at a time for each GiB of memory, and turns further clients away.

## What it converts

| Written | Printed |
|-|-|
| `(Smith & Jones, 2019)` | `[1]` |
| `Smith and colleagues' (2019)` | `Smith and colleagues' [1]` |
| `by Smith et al. 2019` | `by Smith et al. [1]` |
| `(Lee, 2018, 2020a, b)` | `[1–3]` |
| `(Lee 2018: 45; World Bank, n.d.)` | `[1, p. 45; 2]` |
| `(Lee 2018, 2:45)`, `(Lee 2018, vol. 2: 45)` | `[1, at 2:45]`, `[1, vol. 2: 45]` |
| `(Lee, 2018, p45)` | `[1, p45]` |
| `(Marx [1867] 1976, 125)` | `[1, p. 125]` |
| `(see Lee, 2018, for a review)` | `(see [1], for a review)` |

A reprint's date may be `1867/1976`, `[1867] 1976` or `1976 [1867]`, and in a reference also `(1867) 1976`. The bracketed year has to be the earlier one.

## Limits

The server makes two guesses that the text can't settle. A wrong one may come back with no query.
- **Where the authors start.** In a sentence, the word before a comma counts as an author only if it's a surname in the reference list. So if Brown isn't listed, "Brown, Smith and Jones (2019)" gets the number of Smith and Jones, just as "In Canada, Smith and Jones (2019)" does. If Brown is listed, "Unlike Brown, Smith and Jones (2019)" is read as three authors.
- **A bare page that looks like a year.** The 2001 in "(Smith 2019, 2001)" is read as another year. It's a page after a label or a colon, as the second page of "pp. 12, 2001", or in a list whose pages are already that high.

## What's proved

These hold for citations and references as the server has read them:
- A work's first mention takes the next number, starting at one. No later text changes that number, and no work has two.
- A citation gets a number if it fits exactly one work in the whole list, and that number is the work's. Otherwise it's queried, and uses up no number. To fit, the years have to be equal, and so do the surnames, in order, as far as both lists go.
- The ranges worked out for a pair of brackets cover exactly the works cited there, with each one's pages. Those pages all appear in the printed brackets.
- The final list is in the order of the numbers, and every other entry is set down to be reported.
- Holding lines back loses and reorders no text.

The rest is only tested: reading references, citations and pages from text, which includes keeping a volume with its page and a reprint's two years together; the finer rules for initials, year letters and "et al."; deciding which entries are duplicates; making ranges as long as possible and printing their numbers; leaving the other text as written; and the protocol. The tests compare generated manuscripts with a plain model, at many line widths. Quotas, indexes and arithmetic are checked at run time, where a failure ends only that connection.
