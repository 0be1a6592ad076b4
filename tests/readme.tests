// Users copy README.md's examples, so those that guard their data have to be the tested code.
const readme: [u8] = embed "../README.md"
const store_source: [u8] = embed "../demo/store.stet"
const hashes_source: [u8] = embed "hashes.tests"

// Returns the first block of code in README.md that has these words.
fn example_with(words: Str) -> Text {
  for block in readme.utf8_lossy().split_text("```stet\n") {
    (code, after) = block.cut_text("```")
    if after is not none and code.contains(words) { return code }
  }

  panic("README.md has no example with `{words}`")
}

test "README.md shows the demos' store as it is" {
  expect store_source.contains(example_with(each("type Store", "fn carry_out", "fn hand_back")))
}

test "README.md gives a pair of hashes for keys of each width, and hashes.tests tries them" {
  hashes = example_with(each("xxh64(key)", "xxh32(key)"))
  functions = hashes.lines().filter(line => line.starts_with("fn hash_"))
  expect functions.size == 2 and hashes_source.contains(functions.join("\n"))
}
