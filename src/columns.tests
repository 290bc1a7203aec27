test "a column is as wide as its widest cell or its heading" {
  expect columns(["a", "long"], [["-12", "3"], ["4", "56"]])
    == "    a  long\n  -12     3\n    4    56\n"
}
