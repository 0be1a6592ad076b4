// Users copy README.md's examples, so those that guard their data have to be the tested code.
const readme: [u8] = embed "../README.md"
const store_source: [u8] = embed "../demo/store.stet"

// Returns the first block of code in README.md that has these words.
fn example_with(words: Str) -> Text {
  for block in readme.utf8_lossy().split_text("```stet\n") {
    (code, after) = block.cut_text("```")
    if after is not none and code.contains(words) { return code }
  }

  panic("README.md has no example with `{words}`")
}

test "README.md shows the demos' store as it is" {
  expect store_source.contains(example_with(each("type Store", "fn carry_out", "fn hand_back")))
}
