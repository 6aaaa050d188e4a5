import system { FakeStdout }

test "someone goes missing when the cubes are pulled apart, and comes back" {
  var stdout = FakeStdout.new()
  with Console = edit stdout { tell_story(false) }
  story = stdout.out.utf8_lossy()
  expect story.contains("as someone was crossing. Residents in sight: 3.")
  expect story.contains("out they come. Residents in sight: 4.")
}
