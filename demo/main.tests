import system { FakeLog, FakeStdout }

const report_text = """
  Back by another way: free
    normal form: 0 half twists
    lanes at the end: [0, 1, 2]
  Ada circles Bo: tangled
    normal form: 0 half twists, then [1, 0, 2], then [1, 0, 2]
    lanes at the end: [0, 1, 2]
    Ada and Bo wind by 2 half turns
    unplugging Ada frees the rest
    unplugging Bo frees the rest
    to free them:
      1. Bo passes over Ada
      2. Ada passes over Bo
  A plait: tangled
    normal form: -3 half twists, then [0, 2, 1], then [1, 2, 0], then [1, 0, 2], then [2, 0, 1], then [0, 2, 1], then [1, 2, 0]
    lanes at the end: [0, 1, 2]
    unplugging Ada frees the rest
    unplugging Bo frees the rest
    unplugging Cy frees the rest
    to free them:
      1. Bo passes over Cy
      2. Cy passes over Ada
      3. Ada passes over Bo
      4. Bo passes over Cy
      5. Cy passes over Ada
      6. Ada passes over Bo
  """

test "the demo tells free tethers from tangled ones, and says how to free those" {
  var stdout = FakeStdout.new()
  code = with Console = edit stdout, Log = FakeLog.new() { main() }
  expect code == 0
  expect stdout.out.utf8_lossy() == "{report_text}\n"
}
