# Notes

## Open questions
- Is a pair of consecutive numbers a range? SPEC.md makes no exception, so it's printed as `[1–2]`. Many journals print `[1, 2]`.
- Does an uncited work belong in the printed list? It has no first mention, so it gets no number, and comes back in a query.

## Rules that must always hold
1. Numbers start at one and follow first mention, without gaps.
2. A work always keeps its number, and no other work has it.
3. A citation gets a number only if it fits exactly one work. One that fits two, or none, is left as written and queried.
4. Page numbers attached to a citation are never lost.
5. A range stands for exactly the works that were cited.
6. The author's own words come back unchanged, wherever the lines were broken.
7. No reference vanishes: each one is numbered, merged with its duplicate or queried.
