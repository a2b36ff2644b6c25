// A year's single claims, of which only the largest are held in memory.
import ./years { Count, Loss }

// `line` is a position in the model. `size` is before the deductible and the limit. It's a whole
// number, but may be too large for an Int, or even infinite.
pub data Claim { line: Size, size: F64, paid: Loss }

// The larger payment ranks first, then the larger size, and then the earlier line.
fn Claim.outranks(self, other: Claim) -> Bool {
  if @paid != other.paid { return @paid > other.paid }
  if @size != other.size { return @size > other.size }
  @line < other.line
}

// The `top` largest of the claims that it was offered. The least of them is first in the heap.
pub type Largest { pub readonly top: Count, heap: Heap<Claim> }
  claim @heap.size <= @top

pub spec fn Largest.size(self) -> Int { @heap.size }
pub spec fn Largest.paid(self) -> Int { @heap.items().sum(held => held.paid) }

// Whether this is `before` once it's been offered `count` more claims, which paid `loss` in all.
pub spec fn Largest.took(self, before: Largest, count: Int, loss: Int) -> Bool {
  @top == before.top
    and @size() == min(@top, before.size() + count)
    and (before.size() + count > @top or @paid() == before.paid() + loss)
}

fn is_less(a: Claim, b: Claim) -> Bool { b.outranks(a) }

pub fn Largest.new(top: Count) -> Largest {
  claim result.top == top and result.size() == 0 and result.paid() == 0

  Largest { top, heap: Heap() }
}

pub fn Largest.offer(edit self, next: Claim) {
  claim @took(old self, 1, next.paid)

  if @heap.size < @top {
    @heap.push(next, is_less)
  } else if @heap.peek() is some(least) and next.outranks(least) {
    @heap.replace_first(next, is_less)
  }
}

pub fn Largest.ranked(take self) -> List<Claim> {
  claim result.size == (old self).size() and result.sum(listed => listed.paid) == (old self).paid()

  var all = (take @heap).into_list()
  all.sort_with((a, b) => a.outranks(b))
  all
}
