test "a deep fold is named by its size" {
  expect instruction(Fold { edge: :right, depth: 2, way: :behind })
    == "Fold the right 2 columns behind."
}
