# Notes

## Rules that must always hold
README.md's limits give the forms that the server is known to misread.

1. Numbers start at one and follow first mention, without gaps, whatever the answers.
2. A work always keeps its number, and no other work has it.
3. Without an answer, a citation gets a number only if it fits exactly one work, and no answer changes that work. One that fits several, or none, is left as written and queried, unless it's answered. An `entry` answer makes it cite that entry's work alone.
4. Every query about the text that a paper gets without answers comes back exactly once with them, in the same order, as itself or as `ANSWERED`, and no new one appears.
5. Page numbers attached to a citation are never lost, and a volume stays with its page inside the number's brackets.
6. A range stands for exactly the works that were cited.
7. The author's own words come back unchanged, wherever the lines were broken.
8. A number never replaces just the end of a name whose word before is capitalized or an initial, unless that's a word such as "See".
9. Each pair of the manuscript's own numbered brackets is queried or answered exactly once, wherever the lines break. The server's own never are.
10. No reference vanishes: each one is numbered, merged with its duplicate or queried.
11. Every readable entry that comes back names its own authors, whatever the order.
12. How a coauthor's name is spelled never changes whether the first author's "et al." fits, unless it holds a comma, a semicolon, "&" or "and". The exception is a list that can be counted in two ways, because its words could also be other authors' names, as in "Wu, Ken, and Plato" or "Wu K, Smith, JA".
13. A reprint gets the same number or query whichever way its two years are written, in the list or the text, and neither year is left beside its number.
14. An "ibid." gets the same number and pages wherever the lines break, and repeats pages only of the work that it cites.
15. Unless it's answered, an "ibid." changes no other citation's number, and adds no work to the list.
16. Invisible characters (U+00AD, U+200B to U+200F, U+2060 and U+FEFF) change no number, merge or kind of query.

## Other rules

### Names
- Names match whatever their case, accents and hyphens, and "&" is "and". A particle such as "van" is part of the surname, and so is a name that a hyphen or an en dash ties to it, even across lines. A slash separates authors, as in "(Smith/Jones 2019)".
- A citation that's refused for the words before its name is quoted with them. An initial is such a word if the author is listed without any: "(K. Adams, 2019)". A period or "'s" doesn't set a word off, as in "(Wm. Smith 2019)". "See", "Cf." and the like are never names, but "A" may be an initial.
- Authors who stay in the text are read without such words: "John Wu [1]". So are those who stay because a date fits no single work: "(John Wu, [1], 2021)" is queried as "Wu, 2021".
- "Et al.", "and others" and "and colleagues" fit a work that has at least three authors, and more than were named.
- An organization has to be cited as it's listed, so "WHO" for the World Health Organization is queried. Its name may hold a year if it ends with a word such as "Collaborators", "Consortium" or "Group".

### Dates
- A span such as "1990–1995" or "2019a–c" is one date, so it's queried as missing unless an entry has that span. So is "2019ab", if its letters are in lower case, in order and from a to j, which leaves out "1500km" and "1200BC".
- A date after "see also", "cf.", "or" and the like has the authors of the date before it: "([1]; see also [2])". With no date before it, "(see 2019)" is queried as authorless.
- A span or a double date that runs on into a lower-case word is refused as a year is, since "2018/2019 prices" looks like a reprint. A word goes by its first letter, so "mL" counts, and the dash may have spaces around it. Most pages that aren't read count as such a word, as in "Lee (2020 xii)". After "see also" and the like, such a year isn't read at all, so it has no query.
- A reprint's "1867/1976" goes by 1976, so "(Marx 1867)" is queried as missing. A query quotes any double date with the slash, and with just the first year of an earlier span.
- "(May 2019)" and "Europe (1939–1945)" are citations only if May or Europe is a listed surname.
- Without brackets around its date, a citation is only recognized if it has "et al.". The brackets in a reprint's date don't count, so a bare "Marx [1867] 1976" is left alone, as "Marx 1867/1976" is.
- A series outside brackets is joined by commas. The period of "e.g.", "p.", "n.", "v.", "n.d.", "c. 1900" or "2000.5" doesn't end it, but that of "b, c." always does.

### The reference list
- An entry's "(1949) 1984" is a reprint's date, even if 1984 was meant as the title. A period after the parenthesis keeps them apart.
- In an entry, a suffix such as "Jr.", "3rd" or ", IV" isn't an author, and nor is anything in brackets. After initials, "for the ABC Study Group" is one even without a comma. "N. D." is initials if only names come between it and a date.
- An entry that starts with dashes has all the authors of the one above, and then any that follow the dashes. A dash directly before a name is a bullet. An empty `REF` is ignored, and isn't counted.
- The authors that replace dashes leave out a bullet and any role, such as "(Eds.)", "editor" or "trans.". They keep "Jr.", "et al.", an aside such as "(Kenya)" and an initial's period. Toward the paper's 8 MiB, the entry counts as it's printed, unless it was longer as sent. An unreadable entry keeps its dashes, even if an answer gives it a number.
- When entries are compared for merging, their wording is all the words after the date, and a title may lack its subtitle. The first entry's text is printed. An entry that could join two works goes with the earliest entry that it repeats.
- A work that's only a candidate for an ambiguous citation counts as uncited.

### Pages
- A list of pages is never split by a remark such as "for data", and "4 to 7" is a range. Bare numbers that run on into a remark all stay in the text: "([1], 12, 15 and 18 months)". After a label, just the count stays: "([1, p. 4], 45 patients)". But a number before "for" or "on" is a page there, even in "p. 4, 10 on average".
- If a list of pages has plain figures after a semicolon, its semicolons become commas, in a query too. Those of "2:45; 3:10" and "pp. 4; xii" stay.
- A lower-case "p" or "pp" directly before figures is a label wherever "p." is one. "P45", "S12" and "e45" are bare pages.
- Numbers joined by colons are read wherever pages are, and need no comma after the year. Without a label, they stay in the text if a word runs on from them, as in "(Lee 2019, 2:1 ratio)", unless it's "and", "for", "on", "n.", "note", "passim" or "emphasis". A bare list gains "at" if any of its items has a colon.
- A volume's page may be Roman or have its own label: "2:xiv", "vol. 2: p. 45", "vol. 2 p. 45". But the colon of "p. 45: 30 patients died" or "45: I disagree" starts a remark.
- A volume's label is "vol", "vols", "volume", "volumes", "book" or "bk". Directly before a year, "Book" and "Page" are surnames. "II–III: 45" is read as "2–3: 45" is.
- Pages take in a range of letters ("2A–D"), subsections with no space before them ("4(2)(b)–(d)"), "et seq." or "et seqq.", and a numbered "n.", "nn.", "fn.", "note" or "notes" with no comma before it. A bare "4(b)" gains "p.". With a note or "et seq.", bare pages are read even if a remark runs on from them.
- A lower-case "c." before a number starts a remark: "([1], c. 1900)".
- After "2020a", "I: 45", "V: 45" and "X: 45" are volumes, and any other single letter is a year's.

### The printed text
- A number that's followed by pages which stay in the text gets brackets of its own: "([1]; [2], esp. slide 4)". After a semicolon, only pages with a label count. After a comma, so does a remark with "appendix", "passim", "emphasis" or "italics", in any case. A remark that runs on from pages may start with any mark but a period. An "and" or an "or" directly before the next number isn't one.
- If a queried citation shares its authors with another date, the names stay: "(Adams, 2017, [1])".
- A line break inside the text that a number replaces is dropped, so fewer lines may come back. No citation crosses a blank line.
- Invisible characters go with what a number replaces, which includes its pages, and the comma and space of "Lee (2018, for a review)". They stay elsewhere in the text and in entries, but a query quotes a citation without them. A line or a `REF` that has nothing else is empty. They count toward the quotas on lines, passages and papers.
- A bracket that's never closed is forgotten at the next blank line, or after 64 KiB. So numbers in brackets that run further than that aren't queried.

### Answers
- Before its colon, an answer's words are in lower case, with one space between them. The space after the colon is optional. Invisible characters are ignored anywhere after `ANSWER `, and an unused answer is quoted without them or the spaces around it.
- An answer's l and e may have leading zeros, and `ANSWERED` repeats those of e.
- An answer is judged as it arrives: first its place, then the quota, its form and its entry. So `ANSWER entry 1: …` before any `REF` names no entry. Even an empty `REF` can't follow an answer, and a `REF` after the text gets the error about `REF`, with or without answers.
- Unused answers don't count toward the quotas on queries.
- Before an answered citation's names, only a comma, a colon, a semicolon or an opening bracket sets a word off. A period, "'s", a dash, a quotation mark or a closing bracket doesn't, and figures and "&" are words: "(Dept. Health, [1])", "(Area 51 Group, [1])". "Cf." and "e.g." may lack their last period, but "E. G." and "J.E.G." are initials.

### "Ibid."
- The citation before an "ibid." is the last date or "ibid." that was read as one, even if it was queried or kept. So in "(Lee 2018, 2020; Wu 2021; ibid.)" it's Wu's. The manuscript's own "[3]" isn't one.
- A citation ends a pair of parentheses if it's the last one there, whatever remark follows it. Each date and "ibid." in the pair is a citation, as in "Lee (2018, 2020)", and so are those in any brackets inside it. The query of an "ibid." after the pair lists their entries in ascending order.
- Unless it follows such a pair that fits several works, an "ibid." after a queried citation is ambiguous with the same entries if that one was, and otherwise missing. A `keep` isn't passed on to it. Nor are the pages of a citation that got no number, since it isn't known whose they are.
- Before an "ibid.", "see", "see also" and "cf." may be in any case, and "cf." may lack its period. They count in square brackets only if those are inside parentheses. "Ibíd." isn't read, and nor are pages beyond a bracket's 64 KiB.
- A date is directly after an "ibid." if at most a comma and an opening bracket come between. What would be pages after a year isn't a date, as in "(ibid.: 2018)" or "(ibid., 1201–1204)". If Ibid is a listed surname, it's a name unless a period, pages, a semicolon or the closing parenthesis follows.
- A remark after an "ibid." stays in the parentheses with its number: "Wu ([1], emphasis added)". Any word before the next semicolon or closing bracket is one, apart from "and" and other citations, so "(ibid., Lee 2020)" repeats pages. A figure is a digit. If a remark stops the repeat, the next "ibid." has no pages to repeat either.
- Repeated pages count toward their quota in bytes, with their label, for each "ibid." that gets a number, even if its brackets already have those pages.
