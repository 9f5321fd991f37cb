// Reads a list such as "smith:j jones +", in which "+" is "et al.".
fn authors(text: Str) -> Authors {
  names = text.trim_suffix("+").words().map(word => {
    (surname, initials) = word.cut(':')
    Name { surname, initials: initials else "" }
  })

  Authors { names, is_shortened: text.ends_with("+") }
}

fn fits(cited: Str, listed: Str) -> Bool { authors(cited).fits(authors(listed)) }

expect fits("smith jones", "smith:j jones:k")
expect not fits("jones smith", "smith jones")
expect not fits("smith", "smith jones")
expect not fits("", "smith")

expect fits("smith +", "smith jones lee")
expect fits("smith jones +", "smith jones lee")
expect not fits("smith lee +", "smith jones lee")
expect not fits("smith jones lee +", "smith jones lee")
expect not fits("smith +", "smith jones")

expect fits("smith +", "smith jones +")
expect fits("smith jones lee", "smith +")
expect not fits("smith", "smith +")

expect fits("smith:j", "smith:ja")
expect not fits("smith:jb", "smith:ja")
