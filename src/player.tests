test "text can't pass for a line of times" {
  expect shorten_arrows("Exit --> a ----> b -> c -- d") == "Exit -> a -> b -> c -- d"
}
