import ./helpers { heard, input }
import ./rewinds { find_rewinds }

test "delay shortens the deep rewinds, and removes those no deeper than itself" {
  feed = Feed([input("A", 2), input("A", 3), input("B", 7), none])
  recorded = find_rewinds(heard([feed]))
  expect recorded == [Rewind { at: 2, to: 0 }, Rewind { at: 7, to: 2 }]
  expect shortened(recorded, 0) == recorded
  expect shortened(recorded, 2) == [Rewind { at: 5, to: 2 }]
  expect find_rewinds(heard([delayed(feed, 2)])) == [Rewind { at: 5, to: 2 }]
  expect shortened(recorded, 5).is_empty()
}
