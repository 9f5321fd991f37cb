// A group is a pair of parentheses with several citations. An "ibid." after it may mean any of
// them.
import ./brackets { Brackets }
import ./catalog { Work }
import ./citations { Citation }
import ./tokens { Token }

// The positions of its first and last citations.
pub data Group { first: Int, last: Int }

// Returns the groups that an "ibid." follows, or may follow in a later passage. If several end with
// one citation, the outermost counts.
pub fn find_groups(tokens: [Token], found: [Citation]) -> List<Group> {
  var groups = List<Group>(), enclosing = Brackets(), passed = 0
  for last, citation in found {
    date = date_offset(tokens, citation)
    end = found.get(last + 1)?.mentions.first()?.start else tokens.size
    var outermost: Int? = none
    for token in tokens[passed..end] {
      if token.key == ")"
          and enclosing.parenthesis_at(token.visible_start) is some(opening)
          and opening < date < token.visible_start {
        outermost = opening
      }

      enclosing.pass(token.key, token.visible_start)
    }

    passed = end
    if outermost is some(opening) and found.get(last + 1)?.is_ibid != false {
      first = found.partition_point(other => date_offset(tokens, other) < opening)
      if first < last or citation.mentions.size > 1 { groups.push(Group { first, last }) }
    }
  }

  groups
}

fn date_offset(tokens: [Token], citation: Citation) -> Int {
  tokens[citation.mentions[0].start].visible_start
}

// The works that the citations of the open groups fit, and where each group's start among them.
pub data OpenGroups { works: List<Work> = [], starts: List<Size> = [] }

// Takes the works that the next citation fits. If it ends a group, returns all of that group's.
pub fn OpenGroups.pass(edit self, citation: Citation, fitted: [Work]) -> List<Work> {
  claim result.is_empty() or citation.ends_group

  @starts.grow_by(citation.opened_groups, @works.size)
  @works.extend(fitted)
  if not citation.ends_group { return [] }

  var members = @works.split_off(@starts.pop() else panic("a group opens before it ends"))
  members.sort_by_int(work => work.entry)
  members.dedup()
  if not @starts.is_empty() { @works.extend(members) }
  members
}
