// A pair at position 0 is in the first window, and one at position 1 is in the first two.
fn two_increments() -> List<u16> {
  List.filled_by(increments_size, at => if at is 0 | 32 | 33 { 0xffff } else { 0 })
}

test "a slot is free as soon as its counts reach zero in every window" {
  increments = two_increments()
  var slots = Slots.new(4, 2), matches = [u32(0); lanes]
  slots.reserve(2)
  slot = slots.take_free()
  expect slots.add(slot, 32, 3, increments)[..2] == [0, 0]
  expect slots.add(slot, 0, 2, increments)[..2] == [1, 0]
  matches[0] = 1

  slots.remove_due(2, increments, edit matches)
  expect matches == [0; lanes] and slots.taken() == 1

  slots.remove_due(3, increments, edit matches)
  expect slots.taken() == 0 and slots.counts.all(count => count == 0)
  expect slots.take_free() == slot and slots.take_free() != slot
}
