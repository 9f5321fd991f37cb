// A paper's reference list: which entries are the same work, and which works a citation fits.
import ./dates { Date }
import ./names { Authors }
import ./quotas { OverQuota, max_names_size, max_namesakes, max_references }
import ./reference { Reference }

// A work is identified by the position of its first entry in the list.
pub data Work { entry: Size }

// `reference` is none if the entry couldn't be read.
pub data Entry { text: Text, reference: Reference?, work: Work }

pub fn Entry.fits(self, authors: Authors, date: Date) -> Bool {
  @reference is some(listed) and date.fits(listed.date) and authors.fits(listed.authors)
}

// The first author's surname and the year, which a citation shares with all that it fits.
data Heading { surname: Text?, year: Text }

fn heading_of(authors: Authors, date: Date) -> Heading {
  Heading { surname: authors.names.first()?.surname, year: date.year }
}

pub type Catalog {
  pub readonly entries: List<Entry> = [],
  index: Map<Heading, List<Size>> = Map(),
  names_size: Int = 0,
}
  // The index leaves out no entry.
  claim every at in 0..@entries.size {
    if @entries[at].reference is some(listed) {
      @index.get(heading_of(listed.authors, listed.date)) is some(filed) and filed.has(at)
    }
  }

pub fn Catalog.new() -> Catalog { Catalog {} }

pub fn Catalog.add(edit self, text: Str) {
  claim if succeeds {
    @entries.size == old @entries.size + 1 and @entries[old @entries.size].text == text
  }

  claim every at in 0..old @entries.size { @entries[at] == (old @entries)[at] }

  if @entries.size >= max_references { fail OverQuota.references }
  parsed = reference.parse(text, @entries.last()?.reference?.authors)
  var work = Work { entry: @entries.size }
  if parsed is some(listed) {
    @names_size += listed.authors.names.sum(name => name.surname.size + name.initials.size)
    if @names_size > max_names_size { fail OverQuota.names }

    edit filed = @index.get_or_insert(heading_of(listed.authors, listed.date), [])
    if filed.size >= max_namesakes { fail OverQuota.namesakes }
    work = find_original(@entries, filed, listed) else work
    filed.push(@entries.size)
  }

  @entries.push(Entry { text, reference: parsed, work })
}

// Returns the work that `added` duplicates. It has to agree with all of that work's entries, or an
// entry with no DOI or no initials could join two works that differ in them.
fn find_original(entries: [Entry], filed: [Size], added: Reference) -> Work? {
  var alike = List<Work>(), different = Set<Work>()
  for at in filed {
    listed = entries[at].reference else panic("only readable entries are filed")
    if added.contradicts(listed) {
      different.add(entries[at].work)
    } else if added.repeats(listed) {
      alike.push(entries[at].work)
    }
  }

  alike.first_where(work => not different.has(work))
}

// Returns the works that a citation fits, each once.
pub fn Catalog.find(self, authors: Authors, date: Date) -> List<Work> {
  claim every entry in @entries {
    if entry.fits(authors, date) { result.has(entry.work) }
  }

  claim every work in result {
    any entry in @entries { entry.work == work and entry.fits(authors, date) }
  }

  claim every i in 0..result.size {
    every j in 0..i { result[i] != result[j] }
  }

  var works = List<Work>()
  filed = @index.get(heading_of(authors, date)) else return works
  for done, at in filed {
    invariant every seen in filed[..done] {
      seen < @entries.size
        and if @entries[seen].fits(authors, date) { works.has(@entries[seen].work) }
    }

    if @entries[at].fits(authors, date) { works.push_unique(@entries[at].work) }
  }

  works
}
