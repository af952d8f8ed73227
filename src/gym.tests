// Helpers for the scenes, which run the real server on a simulated network, disk and clock.
import json
import server/scenarios { Reply, TestClient, as_user }
import ./main

const head_token = "the-head-setters-token"

pub fn with_server(scene: fn()) {
  scenarios.run(main.main, settings: ["HEAD_TOKEN={head_token}"], scene)
}

pub fn head() -> TestClient {
  as_user("head").with_header("authorization", "Bearer {head_token}")
}

pub fn named(name: Str) -> Text { json.object().put("name", name).finish() }

pub fn hire(name: Str) -> TestClient {
  as_user(name).with_login(head().post("/setters", named(name)))
}

// A refusal's status and code, as in "409 name_taken".
pub fn refusal(reply: Reply) -> Text { "{reply.status()} {reply.text_at("error")}" }
