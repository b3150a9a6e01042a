import system { FakeStdout }

const readme: [u8] = embed "../README.md"
const source: [u8] = embed "tags.stet"

test "a tag index is built, read and changed" {
  var stdout = FakeStdout.new()
  with Console = edit stdout { main() }
  expect stdout.out.utf8_lossy().lines() == ["[7, 3, 9]", "otter", "false", "[7, 3] [4]", "1"]
}

test "the README shows this program" {
  expect readme.contains(source.replace("import multimap", "import local/multimap"))
}
