import ./helpers { Width, converted, insects, pick, wrap }

expect converted(
  "Known [3] (Brown, 2001) and [1, 4–6], on [0, 1], CI [1.2, 3.4] (Lee, 2018), as Wu [2020] says.",
  insects,
) == """
  Known [3] (Brown, 2001) and [1, 4–6], on [0, 1], CI [1.2, 3.4] [1], as Wu [2] says.
  QUERY numbered line 1: [3]
  QUERY missing line 1: Brown, 2001
  QUERY numbered line 1: [1, 4–6]
  """

type Number = Int where 1 <= it <= 999
type More = List<(u8, Number)> where it.size <= 4
type Pairs = List<(u8, Number, More)> where it.size <= 8

const joints: List<Text> = [",", ", ", " , ", "-", "‑", "--", "–", " – ", " "]

// Each text has a pair of brackets at its #. Lee is work 1, and Ho is missing.
const settings: List<(Text, Text)> = [
  ("known#", "known#"),
  ("Lee #", "Lee #"),
  ("(see #)", "(see #)"),
  ("[#]", "[#]"),
  ("(Lee, 2018)#", "[1]#"),
  ("(Lee 2018 #)", "([1] #)"),
  ("(#; Lee 2018)", "(#; [1])"),
  ("# (Ho,2001)", "# (Ho,2001)"),
  ("(Ho,2001; #; Ho,2001)", "(Ho,2001; #; Ho,2001)"),
]

test "each pair of the manuscript's own is kept, and queried once, in its place" (
  pairs: Pairs,
  is_padded: Bool,
  width: Width,
) {
  var outline = "", printed = "", quotes = List<Text>()
  for (setting, first, more) in pairs {
    rest = more.map(((joint, number)) => "{pick(joints, joint)}{number}").join("")
    pair = if is_padded { "[ {first}{rest} ]" } else { "[{first}{rest}]" }
    (before, after) = pick(settings, setting)
    outline.add("{before.replace("#", "#{pair}")} so ")
    printed.add("{after.replace("#", pair)} so ")
    quotes.push(pair)
  }

  wrapped = wrap(outline, width)
  var queries = ""
  for at, line in wrapped.lines() {
    for byte in line.bytes {
      if byte == '#' {
        queries.add("QUERY numbered line {at + 1}: {quotes.remove(0)} ")
      }

      if byte == 'H' { queries.add("QUERY missing line {at + 1}: Ho, 2001 ") }
    }
  }

  expect converted(wrapped.replace("#", ""), insects).replace("\n", " ")
    == (printed + queries).trim_end()
}

test "other brackets aren't queried" {
  written = each(
    "[]",
    "[0]",
    "[1000]",
    "[1,000]",
    "[3, 0]",
    "[1.2]",
    "[-3]",
    "[3,]",
    "[3a]",
    "[1; 2]",
    "[1—3]",
    "[1 and 2]",
    "[3, p. 4]",
    "[99999999999999999999]",
    "(3)",
    "[3)",
    "[3",
    "3]",
    "[3,\n\n4]",
  )
  expect converted("so {written} too") == "so {written} too"
}
