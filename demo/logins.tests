import system { FakeStdout }

const readme: [u8] = embed "../README.md"
const source: [u8] = embed "logins.stet"

test "logins that differ only in case are one key" {
  var stdout = FakeStdout.new()
  with Console = edit stdout { main() }
  expect stdout.out.utf8_lossy().lines() == ["2 keys", "[1, 2]", "[3]"]
}

test "the README shows this program" {
  expect readme.contains(source.replace("import multimap", "import local/multimap"))
}

test "they're still one key as the table grows, and as part of a compound key" {
  var index = MultiMap<(Login, Int), Int>.new()
  for n in 0..300 { index.append((Login { name: "Ann{n}" }, n), n) }
  for n in 0..300 { index.append((Login { name: "ANN{n}" }, n), -n) }
  index.trim()
  expect index.key_count() == 300
  expect index.entries().all(entry => entry.key.0.name.starts_with("Ann"))
  for n in 0..300 { expect index.get((Login { name: "ann{n}" }, n)) == [n, -n] }
}

test "a login that was removed takes its next spelling" {
  var index = MultiMap<Login, Int>.new()
  index.append(Login { name: "Ann" }, 1)
  index.append(Login { name: "ANN" }, 2)
  expect index.remove_key(Login { name: "ann" }) == 2
  index.append(Login { name: "aNN" }, 3)
  expect index.entries().map(entry => "{entry.key.name} {entry.values}") == ["aNN [3]"]
}
