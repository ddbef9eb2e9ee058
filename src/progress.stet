// Which of a call's results are still owed. Results come in numbered blocks. Blocks can be begun in
// any order, but only one is ever left partway, so this stays small however large the call is.
import ./pending { Pending }
import ./region { Span }
import ./shape { max_volume }

// A block that has been begun, and whose first `taken` results are no longer owed.
pub data Partial { block: Int, taken: Int } where 0 <= taken < max_volume

pub type Progress { untouched: Pending, pub readonly partial: Partial? = none }
  claim if @partial is some(partial) { not @untouched.has(partial.block) }

// Whether this result is owed, supposing that its block is large enough to have it.
pub spec fn Progress.owes(self, block: Int, element: Int) -> Bool {
  @untouched.has(block)
    or (@partial is some(partial) and partial.block == block and element >= partial.taken)
}

pub spec fn Progress.has_block(self, block: Int) -> Bool {
  @untouched.has(block) or @partial?.block == block
}

pub fn Progress.new(block_count: Int) -> Progress {
  require 1 <= block_count <= max_volume
  claim result.partial is none
  claim every block: Int, element: Int { result.owes(block, element) == (0 <= block < block_count) }

  Progress { untouched: Pending.below(block_count) }
}

// A block that `take_from` will accept, or none if nothing is owed.
pub fn Progress.next_block(self) -> Int? {
  claim if result is some(block) { @can_take_from(block) }
  claim if result is none {
    every block: Int, element: Int { not @owes(block, element) }
  }

  @partial?.block else @untouched.first()
}

// The first few blocks that are owed, starting with `next_block`.
pub fn Progress.next_blocks(self, limit: Size) -> List<Int> {
  claim every block in result { @has_block(block) }

  var blocks = @untouched.first_few(limit)
  if @partial is some(partial) { blocks.insert(0, partial.block) }
  blocks.truncate(limit)
  blocks
}

pub fn Progress.can_take_from(self, block: Int) -> Bool {
  claim if result { @has_block(block) }

  if @partial is some(partial) { partial.block == block } else { @untouched.can_remove(block) }
}

// Takes up to `limit` results from a block that has `size` in all.
pub fn Progress.take_from(edit self, block: Int, size: Int, limit: Int) -> Span {
  require 1 <= size <= max_volume, limit >= 1
  proved require @can_take_from(block), (@partial?.taken else 0) < size
  claim result.to <= size and result.size() == min(limit, size - result.from)
  claim if @partial is some(partial) { partial.block == block and partial.taken < size }
  claim @ends_at(block, result.to) and (@partial is none) == (result.to == size)
  claim every other: Int {
    if @has_block(other) { (old self).has_block(other) }
  }

  // What's taken was owed, and is owed no longer. Everything else is owed just as it was.
  claim every element in 0..size {
    if result.from <= element < result.to {
      (old self).owes(block, element) and not @owes(block, element)
    } else {
      @owes(block, element) == (old self).owes(block, element)
    }
  }

  claim every other: Int, element: Int {
    other == block or @owes(other, element) == (old self).owes(other, element)
  }

  from = @partial?.taken else 0
  if @partial is none { @untouched.remove(block) }
  to = from + min(limit, size - from)
  @partial = if to < size { Partial { block, taken: to } } else { none }
  Span { from, to }
}

// Undoes the last `take_from`, which returned `span`. The block still counts as begun, since there
// may be no room for it among the untouched ones.
pub fn Progress.put_back(edit self, block: Int, span: Span) {
  proved require @ends_at(block, span.to)
  claim @partial == Partial { block, taken: span.from }
  claim every other: Int, element: Int {
    @owes(other, element)
      == ((old self).owes(other, element) or (other == block and element >= span.from))
  }

  claim every other: Int {
    @has_block(other) == ((old self).has_block(other) or other == block)
  }

  @partial = Partial { block, taken: span.from }
}

// Whether this block has been begun, and either none is left partway or it's left at `end`.
pub spec fn Progress.ends_at(self, block: Int, end: Int) -> Bool {
  not @untouched.has(block)
    and (@partial is not some(partial) or (partial.block, partial.taken) == (block, end))
}

test "a block that's left partway has to be finished before another is begun" {
  var progress = Progress.new(3)
  expect progress.take_from(1, 10, 4) == Span { from: 0, to: 4 }
  expect not progress.can_take_from(0) and progress.next_blocks(9) == [1, 0, 2]
  expect progress.take_from(1, 10, 99) == Span { from: 4, to: 10 }
  expect not progress.can_take_from(1) and progress.next_block() == 0

  _ = progress.take_from(2, 5, 5)
  _ = progress.take_from(0, 5, 5)
  expect progress.next_block() is none
}

test "results that are put back are the next to be taken" {
  var progress = Progress.new(3)
  (from, limit) = (each(0, 4), each(2, 99))
  if from > 0 { _ = progress.take_from(1, 10, from) }
  progress.put_back(1, progress.take_from(1, 10, limit))
  expect progress.next_blocks(9) == [1, 0, 2]
  expect progress.take_from(1, 10, 99) == Span { from, to: 10 }
}
