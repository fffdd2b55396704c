import system { FakeStdout }

test "the demo reports who is over and who is near" {
  var stdout = FakeStdout.new()
  with Console = edit stdout { main() }
  expect stdout.out.utf8_lossy().lines() == [
    "Over the limit:",
    "  Bo has used 1000000000001 of 1000000000000",
    "  Di has used 1 of 0",
    "At 90% or more:",
    "  Bo has used 1000000000001 of 1000000000000",
    "  Cy has used 950 of 1000",
    "  Di has used 1 of 0",
    "Over, after Ann's limit was lowered:",
    "  Ann has used 120 of 100",
    "  Bo has used 1000000000001 of 1000000000000",
    "  Di has used 1 of 0",
  ]
}
