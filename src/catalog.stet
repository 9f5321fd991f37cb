// A paper's reference list: which entries are the same work, and which works a citation fits.
import ./dashes
import ./dates { Date }
import ./names { Authors }
import ./quotas { OverQuota, max_names_size, max_namesakes, max_references }
import ./reference { Reference }

// A work is identified by the position of its first entry in the list.
pub data Work { entry: Size }

// `reference` is none if the entry couldn't be read. If it could, `text` names its authors.
pub data Entry { text: Text, reference: Reference?, work: Work }

pub fn Entry.fits(self, authors: Authors, date: Date) -> Bool {
  claim result
    == (@reference is some(listed)
      and names.could_be_one_team(authors, listed.authors)
      and date.fits(listed.date))

  @reference is some(listed) and date.fits(listed.date) and authors.fits(listed.authors)
}

// The first author's surname and the year, which a citation shares with all that it fits.
data Heading { surname: Text?, year: Text }

fn heading_of(authors: Authors, date: Date) -> Heading {
  Heading { surname: authors.names.first()?.surname, year: date.year }
}

// An entry duplicates a work if it repeats one of the work's entries, and agrees with them all.
spec fn duplicates(entries: [Entry], added: Reference, work: Work) -> Bool {
  (any entry in entries {
    entry.work == work and entry.reference is some(listed) and reference.is_repeat(added, listed)
  })
    and every entry in entries {
      entry.work != work
        or (entry.reference is some(listed)
          and listed.date.year == added.date.year
          and not reference.differ(added, listed))
    }
}

// Returns whether an entry belongs to a work that it duplicates, or starts one if there's none.
spec fn has_right_work(earlier: [Entry], entry: Entry) -> Bool {
  added = entry.reference else return entry.work.entry == earlier.size
  if entry.work.entry == earlier.size {
    every other in earlier { not duplicates(earlier, added, other.work) }
  } else {
    duplicates(earlier, added, entry.work)
  }
}

spec fn are_different_editions(a: Entry, b: Entry) -> Bool {
  a.reference is some(one)
    and b.reference is some(other)
    and one.date.original != ""
    and other.date.original != ""
    and one.date.original != other.date.original
}

pub type Catalog {
  pub readonly entries: List<Entry> = [],
  index: Map<Heading, List<Size>> = Map(),
  names_size: Int = 0,
  last_byline: Text = "",  // what the last entry prints before its date
}
  // The index leaves out no entry.
  claim every at in 0..@entries.size {
    if @entries[at].reference is some(listed) {
      @index.get(heading_of(listed.authors, listed.date)) is some(filed) and filed.has(at)
    }
  }
  // It files none under the wrong heading.
  claim every heading, filed in @index {
    every at in filed {
      at < @entries.size
        and @entries[at].reference is some(listed)
        and heading_of(listed.authors, listed.date) == heading
    }
  }
  // Each entry leads straight to its work's first entry, which has the same heading.
  claim every at in 0..@entries.size {
    first = @entries[at].work.entry
    first == at
      or (first < at
        and @entries[first].work.entry == first
        and @entries[at].reference is some(listed)
        and @entries[first].reference is some(original)
        and heading_of(listed.authors, listed.date) == heading_of(original.authors, original.date))
  }
  // Reprints of different editions never share a number.
  claim every later in 0..@entries.size {
    every earlier in 0..later {
      @entries[earlier].work != @entries[later].work
        or not are_different_editions(@entries[earlier], @entries[later])
    }
  }
  // Duplicates are merged, and nothing else is.
  claim every at in 0..@entries.size { has_right_work(@entries[..at], @entries[at]) }

pub fn Catalog.new() -> Catalog { Catalog {} }

// An entry is printed as it was sent. If it has dashes for authors, that's so from its date on.
spec fn is_printed_as(sent: [u8], parsed: Reference?, printed: [u8]) -> Bool {
  printed == sent
    or (parsed is some(listed)
      and listed.dashes_start is not none
      and 0 <= listed.date_start <= sent.size
      and printed.ends_with(sent[listed.date_start..]))
}

// Returns how many bytes the entry gained, if its dashes were written out.
pub fn Catalog.add(edit self, text: Str) -> Int {
  claim if succeeds {
    @entries.size == old @entries.size + 1
      and is_printed_as(
        text,
        @entries[old @entries.size].reference,
        @entries[old @entries.size].text,
      )
  }

  claim every at in 0..old @entries.size { @entries[at] == (old @entries)[at] }

  if @entries.size >= max_references { fail OverQuota.references }
  parsed = reference.parse(text, @entries.last()?.reference?.authors)
  (printed, byline) = with_authors(text, parsed, @last_byline)
  var work = Work { entry: @entries.size }
  if parsed is some(listed) {
    @names_size += listed.authors.names.sum(
      name => name.surname.size + name.initials.size + name.given.size + 1
    )
    if @names_size > max_names_size { fail OverQuota.names }

    edit filed = @index.get_or_insert(heading_of(listed.authors, listed.date), [])
    if filed.size >= max_namesakes { fail OverQuota.namesakes }
    work = find_original(@entries, filed, listed) else work
    filed.push(@entries.size)
  }

  gained = max(printed.size - text.size, 0)
  @entries.push(Entry { text: printed, reference: parsed, work })
  @last_byline = byline
  gained
}

// Returns an entry as it's printed, and the part of that before its date.
fn with_authors(text: Str, parsed: Reference?, above: Str) -> (Text, Text) {
  claim is_printed_as(text, parsed, result.0)

  listed = parsed else return (text, "")
  written = text[..listed.date_start]
  start = listed.dashes_start else return (text, written)
  if above.is_empty() { return (text, "") }
  byline = dashes.fill_in(written, start, above)
  (byline + text[listed.date_start..], byline)
}

spec fn is_original(entries: [Entry], filed: [Size], added: Reference, work: Work) -> Bool {
  any_repeats(entries, filed, added, work) and not any_differs(entries, filed, added, work)
}

spec fn any_repeats(entries: [Entry], filed: [Size], added: Reference, work: Work) -> Bool {
  any at in filed {
    at < entries.size
      and entries[at].work == work
      and entries[at].reference is some(listed)
      and reference.is_repeat(added, listed)
      and not reference.differ(added, listed)
  }
}

spec fn any_differs(entries: [Entry], filed: [Size], added: Reference, work: Work) -> Bool {
  any at in filed {
    at < entries.size
      and entries[at].work == work
      and entries[at].reference is some(listed)
      and reference.differ(added, listed)
  }
}

// Returns the work that `added` duplicates. It has to agree with all of that work's entries, or an
// entry with no DOI or no initials could join two works that differ in them.
fn find_original(entries: [Entry], filed: [Size], added: Reference) -> Work? {
  claim if result is some(work) { is_original(entries, filed, added, work) }
  claim if result is none {
    every work: Work { not is_original(entries, filed, added, work) }
  }

  var alike = List<Work>(), different = Set<Work>()
  for done, at in filed {
    invariant every work: Work {
      alike.has(work) == any_repeats(entries, filed[..done], added, work)
    }

    invariant every work: Work {
      different.has(work) == any_differs(entries, filed[..done], added, work)
    }

    listed = entries[at].reference else panic("only readable entries are filed")
    if added.contradicts(listed) {
      different.add(entries[at].work)
    } else if added.repeats(listed) {
      alike.push(entries[at].work)
    }
  }

  alike.first_where(work => not different.has(work))
}

// Returns the works that a citation fits, each once.
pub fn Catalog.find(self, authors: Authors, date: Date) -> List<Work> {
  claim every entry in @entries {
    if entry.fits(authors, date) { result.has(entry.work) }
  }

  claim every work in result {
    any entry in @entries { entry.work == work and entry.fits(authors, date) }
  }

  claim every i in 0..result.size {
    every j in 0..i { result[i] != result[j] }
  }

  var works = List<Work>()
  filed = @index.get(heading_of(authors, date)) else return works
  for done, at in filed {
    invariant every seen in filed[..done] {
      seen < @entries.size
        and if @entries[seen].fits(authors, date) { works.has(@entries[seen].work) }
    }

    if @entries[at].fits(authors, date) { works.push_unique(@entries[at].work) }
  }

  works
}
