import system { FakeStdout }

test "a tag goes with its last photo" {
  var stdout = FakeStdout.new()
  with Console = edit stdout { main() }
  expect stdout.out.utf8_lossy().lines() == [
    "3 of the photos show birds. All the tags:",
    "  bird: heron.jpg, gull.jpg, dipper.jpg",
    "  blurry: otter.jpg",
    "  harbor: gull.jpg",
    "  river: heron.jpg, otter.jpg, dipper.jpg",
    "Without otter.jpg:",
    "  bird: heron.jpg, gull.jpg, dipper.jpg",
    "  harbor: gull.jpg",
    "  river: heron.jpg, dipper.jpg",
  ]
}
