expect join(["a/b", "~1", ""]) == "/a~1b/~01/"
expect split("a") is none and split("/~2") is none and split("/~") is none

test "a pointer splits into the tokens that were joined" (tokens: List<Text>) {
  expect split(join(tokens)) == tokens
}
