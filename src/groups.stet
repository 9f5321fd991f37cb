// A group is a pair of parentheses with several citations. An "ibid." after it may mean any of
// them.
import ./brackets { Brackets }
import ./catalog { Catalog, Work }
import ./citations { Citation }
import ./fitting { works_for, would_split_name }
import ./tokens { Token }

// How many groups start with a citation, and whether one ends with it.
data Edges { opened: Size = 0, is_last: Bool = false }

// Gathers the works of one passage's groups, as its citations are converted.
pub type Groups {
  edges: List<Edges>,       // of each citation, unless the passage has too few for a group
  works: List<Work> = [],   // that the citations of the open groups fit
  starts: List<Size> = [],  // of each open group in `works`
}

// Finds the groups that an "ibid." follows, or may follow in a later passage. If several end with
// one citation, the outermost counts.
pub fn Groups.new(tokens: [Token], found: [Citation]) -> Groups {
  if found.sum(citation => citation.mentions.size) < 2 { return Groups { edges: [] } }

  var edges = List.filled(found.size, Edges {}), enclosing = Brackets(), passed = 0
  for last, citation in found {
    date = date_offset(tokens, citation)
    end = found.get(last + 1)?.mentions.first()?.start else tokens.size
    var outermost: Int? = none
    for token in tokens[passed..end] {
      if token.key == ")"
          and enclosing.parenthesis_at(token.visible_start) is some(opening)
          and opening < date < token.visible_start {
        outermost = opening
      }

      enclosing.pass(token.key, token.visible_start)
    }

    passed = end
    if outermost is some(opening) and found.get(last + 1)?.is_ibid() != false {
      first = found.partition_point(other => date_offset(tokens, other) < opening)
      if first < last or citation.mentions.size > 1 {
        edges[first].opened += 1
        edges[last].is_last = true
      }
    }
  }

  Groups { edges }
}

fn date_offset(tokens: [Token], citation: Citation) -> Int {
  tokens[citation.mentions[0].start].visible_start
}

pub spec fn Groups.has_end_at(self, at: Int) -> Bool { @edges.get(at)?.is_last == true }

// Takes note of the next citation, which is at position `at`, and whose last date or "ibid." fits
// `last_works`. Returns the works of any group that it ends, in the order of the list.
pub fn Groups.pass(
  edit self,
  catalog: Catalog,
  at: Int,
  citation: Citation,
  last_works: [Work],
) -> List<Work> {
  claim result.is_empty() or (old self).has_end_at(at)

  if @edges.is_empty() { return [] }
  @starts.grow_by(@edges[at].opened, @works.size)
  start = @starts.last() else return []
  @works.extend(last_works)
  if not would_split_name(catalog, citation) {
    for mention in citation.mentions[..citation.mentions.size - 1] {
      @works.append(works_for(catalog, citation, mention))
    }
  }

  if not @edges[at].is_last { return [] }
  var members = @works.split_off(start)
  members.sort_by_int(work => work.entry)
  members.dedup()

  // Any group around this one has its works too.
  _ = @starts.pop()
  if not @starts.is_empty() { @works.extend(members) }
  members
}
