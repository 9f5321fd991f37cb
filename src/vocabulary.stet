// The words of prose that show where a citation starts and ends. Lists that look alike serve
// different rules, so a word that's added to one may not belong in the others.
import ./tokens { Token, before, key_at }

// Three lists have words that may follow a citation, and so don't make prose of its last figure or
// letter.

// After pages, as in "pp. 4, 9 for data". These also count after "see also 2020" and "2019a, b".
pub fn may_follow_pages(key: Str) -> Bool {
  key is "for" | "on" | "n" | "note" | "passim" | "emphasis"
}

// After a year that could be a figure, as in "Lee (2020 in mice)". It shares only "for", "on" and
// "passim" with the list above.
pub fn may_follow_year(key: Str) -> Bool {
  key is "and" | "or" | "for" | "on" | "in" | "among" | "see" | "cf" | "passim"
}

// After the "b" of "2019a, b", besides those that may follow pages. "With", "who", "but" and
// "respectively" don't count after a year.
pub fn may_follow_letter(key: Str) -> Bool {
  key is "in" | "with" | "among" | "who" | "or" | "but" | "respectively"
}

// Two lists have words in a remark. They share "emphasis" and "italics".

// The remark is about the last work alone, so that work's number gets brackets of its own.
pub fn is_about_one_work(key: Str) -> Bool { key is "emphasis" | "italics" | "appendix" | "passim" }

// The remark names no other pages, so an "ibid." before it still repeats them.
pub fn is_about_quotation(key: Str) -> Bool { key is "emphasis" | "italics" | "translation" }

// Four lists have signals, which are words such as "see" that lead to a citation.

// Before an "ibid." or a date with no author, only "see", "see also" and "cf." count. Returns
// whether one of them is directly before the token at `at`.
pub fn follows_see(tokens: [Token], at: Int) -> Bool {
  key_at(tokens, before(tokens, at, "also") - 1) == "see"
    or key_at(tokens, before(tokens, at, ".") - 1) == "cf"
}

// Between two dates of the same authors, as in "2019, especially 2020". "E.g." counts there too. It
// takes the word as it's written, since "See" may be a surname.
pub fn is_signal_in_series(text: Str) -> Bool {
  text is "see" | "also" | "but" | "or" | "cf" | "esp" | "especially"
}

// Before a name, these capitalized words aren't taken for its start, as in "(Viz. Adams 2018)".
// This is the longest list, since it has all of `openers`.
pub fn is_signal_before_name(word: Token) -> Bool {
  openers.has(word.key) or word.text is "Esp" | "Viz" | "Ibid" | "Eg"
}

// Before an answered citation's names, which stay in the text after any other word but "e.g.".
pub fn is_signal_before_answered(key: Str) -> Bool { key is "see" | "also" | "cf" }

// Words that often come before a citation, and have a capital only because they start a sentence.
pub const openers: Set<Text> = Set.of(
  """
    a after also although and as at because before both but by cf compare during finally first
    following for from furthermore here however in indeed like moreover of on only per recently
    second see similarly since the then therefore thus unlike until when whereas while with yet
    conclusion conclusions discussion introduction methods results
    """.words()
    .map(word => copy word)
)
