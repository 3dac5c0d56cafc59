// These tests run the real server on a simulated network, disk and clock.
import server/scenarios { anonymous }

with scenarios

fn with_server(scenario: fn()) { scenarios.run(main, scenario) }

test "a new server has no designs, and its errors are pages" {
  with_server(() => {
    expect anonymous().get("/").contains("There are no designs yet.")
    missing = anonymous().get("/nowhere")
    expect missing.status() == 404 and missing.contains("<h1>Error 404</h1>")
  })
}
