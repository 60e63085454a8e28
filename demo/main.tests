import system { FakeStdout }

test "the demo merges two plans, and finds the conflict between two others" {
  var stdout = FakeStdout.new()
  with Console = edit stdout { main() }
  expect stdout.out.utf8_lossy() == """
    10001 facts take 2038 pages
    with three plans, they take 2042
    ship:
      crate 7: shelf 0 -> absent
      robot: hall -> dock
    ship and restock:
      crate 10000: absent -> shelf 3
      crate 7: shelf 0 -> absent
      robot: hall -> dock
    ship and repair conflict:
      robot: dock or workshop

    """
}
