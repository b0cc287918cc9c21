test "the first address that two ranges share is found, on each side of a word's end" {
  edges = [0, 1, 63, 64, 65, 128, 200]
  (low, high) = (each(0, 1, 63, 64, 65), each(66, 127, 128, 129))
  for i, from in edges {
    for to in edges[i + 1..] {
      var marks = Marks(-5)
      expect marks.add(low - 5, high - 5) is none
      first = max(from, low)
      expect marks.add(from - 5, to - 5) == if first < min(to, high) { first - 5 } else { none }
    }
  }
}
