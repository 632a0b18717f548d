// Helpers for tests that run the real server on a simulated network, disk and clock. The clock
// starts just after 09:00 UTC on 2027-03-01.
import server/scenarios { TestClient, as_user }
import ./main

pub fn with_server(scene: fn()) {
  tokens = [
    "EDITOR_TOKENS=editor:editor-token-for-tests",
    "DEVELOPER_TOKENS=developer:developer-token-for-tests",
    "PAGE_SERVER_TOKENS=page-server:page-server-token-for-tests",
  ]

  scenarios.run(main.main, settings: tokens, scene)
}

fn client(name: Str) -> TestClient {
  as_user(name).with_header("authorization", "Bearer {name}-token-for-tests")
}

pub fn editor() -> TestClient { client("editor") }
pub fn developer() -> TestClient { client("developer") }
pub fn page_server() -> TestClient { client("page-server") }
