fn FreeList.fill_next(edit self, serial: Serial) -> Span {
  slot = @next_vacant() else panic("no slot is vacant")
  @fill(slot, serial, 8)
  Span { slot, serial, offset: 0, size: 8 }
}

test "the slots go in order from the first, and then the one that was freed last" {
  first = each(0, 1)
  var list = FreeList.new(first + 3, first)
  spans = [1, 2, 3].map(serial => list.fill_next(serial))
  expect spans.map(span => span.slot - first) == [0, 1, 2] and list.next_vacant() is none

  for span in spans[..2] { list.vacate(span) }
  expect [4, 5].map(serial => list.fill_next(serial).slot - first) == [1, 0]
  expect list.next_vacant() is none and spans.map(span => list.has(span)) == [false, false, true]

  list.vacate(spans[2])
  list.reset()
  expect list.next_vacant() == first
}
