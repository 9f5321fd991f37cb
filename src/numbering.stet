// Gives each work its number when it's first mentioned.
import ./catalog { Work }

// The work at position i of `order` has the number i + 1.
pub type Numbering { pub readonly order: List<Work> = [], positions: Map<Work, Size> = Map() }
  claim every work, at in @positions { at < @order.size and @order[at] == work }
  claim every at in 0..@order.size { @positions.get(@order[at]) == at }
  // No work has two numbers.
  claim every i in 0..@order.size {
    every j in 0..i { @order[i] != @order[j] }
  }

pub fn Numbering.new() -> Numbering {
  claim result.order.is_empty()

  Numbering {}
}

pub fn Numbering.has(self, work: Work) -> Bool {
  claim result == @order.has(work)

  @positions.has(work)
}

pub fn Numbering.mention(edit self, work: Work) -> Size {
  claim 1 <= result <= @order.size and @order[result - 1] == work
  claim @order == if (old @order).has(work) { old @order } else { old @order + [work] }

  if @positions.get(work) is some(at) { return at + 1 }
  @positions[work] = @order.size
  @order.push(work)
  @order.size
}
