fn whole_works(numbers: [Int]) -> Text { text(numbers.map(number => Numbered { number })) }

fn with_pages(cited: [(Int, Str)]) -> Text {
  text(cited.map(((number, pages)) => Numbered { number, pages }))
}

expect whole_works([4]) == "[4]"
expect whole_works([5, 3, 1, 2, 3, 8, 7]) == "[1–3, 5, 7–8]"
expect with_pages([(1, ""), (2, "p. 4"), (3, ""), (4, "")]) == "[1; 2, p. 4; 3–4]"
expect with_pages([(1, ""), (1, "p. 9"), (1, "p. 10"), (1, "p. 10")]) == "[1, p. 9; 1, p. 10]"

type SmallNumber = Int where 1 <= it <= 12

test "a marker reads back as what was cited, in as few ranges as possible" (
  first: SmallNumber,
  others: List<SmallNumber>,
) {
  var numbers = others.map(number => Int(number))
  numbers.push(first)

  var read_back = List<Int>()
  for part in whole_works(numbers).trim_prefix("[").trim_suffix("]").split_text(", ") {
    ends = part.split_text("–").filter_map(end => end.to_int())
    expect read_back.last() != ends[0] - 1
    for number in ends[0]..=ends[ends.size - 1] { read_back.push(number) }
  }

  expect read_back == Set.of(numbers).keys().sorted()
}
