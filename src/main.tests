// Starting the server.
import server/scenarios { run_command, start }
import ./gym {
  add_row, ask_approval, bearer_of, head, hire, keyed, named, propose_as, refusal, with_server,
}

test "the server doesn't start without a HEAD_TOKEN of 16 bytes" with scenarios {
  scenarios.run(main, autostart: false, () => {
    missing = run_command("")
    expect missing.exit_code == 2 and missing.stderr == "error: HEAD_TOKEN: is required\n"
    empty = run_command("HEAD_TOKEN=")
    expect empty.exit_code == 2 and empty.stderr == "error: HEAD_TOKEN: is required\n"
    short = run_command("HEAD_TOKEN=just-15-letters")
    expect short.exit_code == 2
      and short.stderr == "error: HEAD_TOKEN: must have at least 16 bytes\n"

    start(["HEAD_TOKEN=fully-16-letters"])
    expect bearer_of("fully-16-letters").post("/lines", named("a")).status() == 201
  })
}

test "a restart with a new HEAD_TOKEN refuses the old one, and changes nothing else"
    with scenarios {
  with_server(() => {
    ann = hire("ann")
    add_row(["a"])
    id = propose_as(head(), [("a", "red V1")])
    retrier = keyed(head(), "k")
    expect retrier.post("/lines", named("b")).status() == 201

    start(["HEAD_TOKEN=a-new-token-for-the-head"])
    expect refusal(head().get("/lines")) == "401 bad_key"
    expect refusal(ask_approval(id)) == "401 bad_key"
    expect refusal(retrier.post("/lines", named("b"))) == "401 bad_key"

    expect ann.get("/lines/a").text_at("claimed_by") == "head"
    expect bearer_of("a-new-token-for-the-head").post("/resets/{id}/approve", "").status() == 204
  })
}
