test "a label of more than 80 characters gets its own line, and its figures stay in their columns" {
  (fits, long) = ("a".repeat(80), "b".repeat(81))
  rows: List<List<Text>> = [[long], [fits, "1"], [], [long, "22"], ["c", "333"]]
  expect columns(rows, [:left, :right]).lines()
    == [long, "{fits}    1", "", long, "{" ".repeat(80)}   22", "c{" ".repeat(79)}  333"]
}
