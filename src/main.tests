// A subject's tests are in one file, which is beside its module, or is one of dates.tests,
// reuse.tests, revisions.tests and report/pages.tests. What they share is in testing/.
import server/scenarios { anonymous }
import ./testing/client { saved }
import ./testing/forms { lowpass }

with scenarios

// Runs the real server on a simulated network, disk and clock. Its test needs `with scenarios`.
pub fn with_server(scenario: fn()) { scenarios.run(main, scenario) }

test "a new server has no designs, and its errors are pages" {
  with_server(() => {
    expect anonymous().get("/").contains("There are no designs yet.")
    missing = anonymous().get("/nowhere")
    expect missing.status() == 404 and missing.contains("<h1>Error 404</h1>")
  })
}

test "a design or a stage that doesn't exist isn't found" {
  with_server(() => {
    path = saved(lowpass)
    expect anonymous().get("{path}/stages/2").contains("stage 2 of 2")
    for missing in [
      "/designs/nothing",
      "/designs/nothing/stages/1",
      "/designs/nothing/word-lengths",
      "{path}/stages/0",
      "{path}/stages/3",
    ] {
      expect anonymous().get(missing).status() == 404
    }
  })
}
