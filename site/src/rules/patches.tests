const scattered = [
  Rewind { at: 2, to: 0 },
  Rewind { at: 13, to: 10 },
  Rewind { at: 16, to: 13 },
  Rewind { at: 19, to: 14 },
]

test "a patch has the rewinds that go back into it" {
  expect in_patch(scattered, Span { from: 13, to: 14 }) == [Rewind { at: 16, to: 13 }]
}

test "the roughest patch comes first, none overlap, and calm ones are left out" {
  expect rough_patches(scattered, 20, 4, 9).map(patch => patch.from) == [11, 7, 0]
  expect rough_patches(scattered, 20, 5, 1) == [Span { from: 10, to: 15 }]
  expect rough_patches([], 1, 1, 9).is_empty()
}
