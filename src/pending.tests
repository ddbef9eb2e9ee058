test "it matches a plain list of flags" (numbers: List<u8>) {
  var pending = Pending.below(200), is_pending = List.filled(256, false)
  is_pending[..200].fill(true)
  for number in numbers {
    expect pending.can_remove(number) == is_pending[number]
      or (is_pending[number] and pending.spans.size == max_spans)

    if pending.can_remove(number) {
      pending.remove(number)
      is_pending[number] = false
    }
  }

  expect pending.first_few(256) == List.filled_by(256, i => i).filter(i => is_pending[i])
}

test "a set that's full of gaps only gives up the ends of its spans" {
  var pending = Pending.below(max_volume)
  for gap in 1..max_spans { pending.remove(gap * 10) }

  expect not pending.can_remove(5) and not pending.can_remove(10)
  expect pending.can_remove(0) and pending.can_remove(9) and pending.can_remove(11)
  for number in 0..10 { pending.remove(number) }
  expect pending.can_remove(15) and pending.first_few(2) == [11, 12]
}
