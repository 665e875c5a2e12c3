// The passages that these runs of lines make, with a ~ for each space that no line may break at.
fn tied(runs: [List<Text>]) -> List<Text> {
  join_and_tie(runs).map(passage => {
    var marked = copy passage.text.bytes
    for at in passage.ties {
      if at > 0 { marked[at - 1] = '~' }
    }

    marked.utf8_lossy()
  })
}

test "only the dash that starts a line is tied, and only to the next word that can be seen" {
  expect tied([["- a - b", "-c d", "-- e", "—", "f g"]]) == ["-~a - b -c d -- e —~f g"]
  expect tied([["\u{200F} –\u{200F} \u{200B} a b"]]) == ["\u{200F} –\u{200F}~\u{200B}~a b"]
  expect tied([["- \u{AD} a", "-\u{3164} b"]]) == ["-~\u{AD} a -\u{3164} b"]
}

test "each passage has its own ties, and a dash that ends one waits for a word in the next" {
  expect tied([["a b"], ["- c", "-"], ["\u{200B} d e"]]) == ["a b", "-~c -", "\u{200B}~d e"]
}
