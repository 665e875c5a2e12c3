import ./helpers/captions as helpers { captions_of, describe }

test "layers become one caption that covers them all" {
  layers = captions_of([(10, 50, "Hi"), (0, 40, "Hi"), (20, 30, "Hi")])
  expect describe(merge_copies(layers, max_gap: 0)) == ["0-50 Hi"]
}

test "a copy may break its lines elsewhere" {
  layers = captions_of([(0, 9, "a|b"), (0, 9, "a b")])
  expect describe(merge_copies(layers, max_gap: 0)) == ["0-9 a|b"]
}

test "only a gap within the limit is bridged" {
  frames = captions_of([(0, 40, "Exit"), (40, 80, "Exit"), (90, 130, "Exit")])
  expect describe(merge_copies(frames, max_gap: 9)) == ["0-80 Exit", "90-130 Exit"]
  expect describe(merge_copies(frames, max_gap: 10)) == ["0-130 Exit"]
}

test "captions come out by their start, and then in the script's order" {
  captions = captions_of([(5, 9, "a"), (0, 9, "z"), (0, 9, "b"), (0, 9, "z")])
  expect describe(merge_copies(captions, max_gap: 0)) == ["0-9 z", "0-9 b", "5-9 a"]
}
