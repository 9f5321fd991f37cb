# Notes

## Open questions
- Is a pair of consecutive numbers a range? SPEC.md makes no exception, so it's printed as `[1–2]`. Many journals print `[1, 2]`.
- Does an uncited work belong in the printed list? It has no first mention, so it gets no number, and comes back in a query.
- Where do the authors start in "In Canada, Smith and Jones (2019)"? The word before the comma counts as an author only if it's a surname in the reference list. So "Unlike Brown, Smith and Jones (2019)" is queried if Brown is listed, and "Brown, Smith and Jones (2019)" is taken for Smith and Jones if Brown isn't.
- Is the 2001 in "(Smith 2019, 2001)" a year or a page? It's read as a year. It's a page after "p.", "pp." or a colon, as the second page of "pp. 12, 2001", or in a list whose pages are already that high.

## Rules that must always hold
1. Numbers start at one and follow first mention, without gaps.
2. A work always keeps its number, and no other work has it.
3. A citation gets a number only if it fits exactly one work. One that fits two, or none, is left as written and queried.
4. Page numbers attached to a citation are never lost.
5. A range stands for exactly the works that were cited.
6. The author's own words come back unchanged, wherever the lines were broken.
7. No reference vanishes: each one is numbered, merged with its duplicate or queried.

## Other rules
- Names match whatever their case, accents and hyphens, and "&" is "and". A particle such as "van" is part of the surname.
- Initials tell namesakes apart, and have to agree as far as both sides give them.
- "Et al." and "and colleagues" fit a work that has at least three authors, and more than were named.
- "2019" fits 2019a and 2019b, but "2019a" doesn't fit a plain 2019. A reprint's "1900/1953" goes by 1953.
- A group has to be cited as it's listed, so "WHO" for the World Health Organization is queried.
- An entry that starts with dashes has the authors of the one above. An empty `REF` is ignored, and isn't counted.
- Entries are duplicates if their authors and years agree, and they have the same DOI or the same words after the date. Different DOIs keep them apart. The first entry's text is printed.
- A work that's only a candidate for an ambiguous citation is also queried as uncited.
- Works in one pair of parentheses are numbered as they're written, and printed in ascending order. A work with pages is never inside a range, and bare pages gain "p." or "pp.".
- A queried citation doesn't hold up its neighbors. If it shares its authors with another date, the names stay: "(Adams, 2017, [1])".
- "(May 2019)" and "Europe (1939–1945)" are citations only if May or Europe is a listed surname. "Ibid." is left alone.
- Without brackets around its date, a citation is only recognized if it has "et al.".
- A line break inside the text that a number replaces is dropped, so fewer lines may come back. No citation crosses a blank line.
- A bracket that's never closed is forgotten at the next blank line, or after 64 KiB.
