import system { FakeStdout }

test "the demo raises one alert for each crossing, even where the record doesn't change" {
  var stdout = FakeStdout.new()
  with Console = edit stdout { expect main() == 0 }
  expect stdout.out.utf8_lossy().lines() == [
    "The first round:",
    "  Bo has used 1000000000001 of 1000000000000: throttled",
    "  Cy has used 950 of 1000: warned at 90%",
    "  Di has used 1 of 0: throttled",
    "  Flo has used 89999 of 100000: warned at 80%",
    "With nothing changed:",
    "After three changes:",
    "  Ann has used 120 of 100: throttled",
    "  Bo has used 0 of 1000000000000: all clear",
    "  Flo has used 90000 of 100000: warned at 90%",
    "Users at each level:",
    "  all clear: 2 (0 borderline)",
    "  warned at 80%: 0 (0 borderline)",
    "  warned at 90%: 2 (1 borderline)",
    "  throttled: 2 (0 borderline)",
  ]
}
