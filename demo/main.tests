import system { FakeStdout }

test "someone goes missing when the cubes are pulled apart, and comes back" {
  var stdout = FakeStdout.new()
  with Console = edit stdout { tell_story(false) }
  story = stdout.out.utf8_lossy()
  expect story.contains("as someone was crossing. Residents in sight: 3.")
  expect story.contains("out they come. Residents in sight: 4.")
}

test "the cat is seen on its way to the bedroom, and then in it" {
  var stdout = FakeStdout.new()
  with Console = edit stdout { tell_story(false) }
  news = stdout.out.utf8_lossy().lines().filter(line => line.contains("cube 2."))
  expect news == ["The cat is on its way to cube 2.", "The cat has arrived in cube 2."]
}
