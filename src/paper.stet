// One paper on its way through the server: references and text go in, and a report comes out.
import ./catalog { Catalog, Work }

// What the editorial office is told about an entry that isn't in the numbered list.
pub type Omission = merged(into: Work) | uncited | unreadable

pub data OmittedEntry { entry: Size, text: Text, reason: Omission }

pub data Report { omitted: List<OmittedEntry> }

pub type Paper { catalog: Catalog }

pub fn Paper.new(take catalog: Catalog) -> Paper { Paper { catalog } }

pub fn Paper.report(self) -> Report {
  var omitted = List<OmittedEntry>()
  for at, entry in @catalog.entries {
    reason: Omission = if entry.reference is none {
      :unreadable
    } else if entry.work.entry != at {
      :merged(entry.work)
    } else {
      :uncited
    }

    omitted.push(OmittedEntry { entry: at, text: entry.text, reason })
  }

  Report { omitted }
}
