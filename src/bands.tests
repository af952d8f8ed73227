import server/scenarios
import ./gym { head, hire, put_minimum, with_server }

fn minimums() -> List<Int> {
  shown = head().get("/bands")
  List.filled_by(shown.int_at("bands.size"), at => shown.int_at("bands.{at}.minimum"))
}

test "only the head setter chooses a band's minimum" with scenarios {
  with_server(() => {
    expect minimums() == [0, 0, 0, 0]
    expect put_minimum("intermediate", 5).text_at("name") == "intermediate"
    expect hire("ann").put("/bands/intermediate", `{"minimum":0}`).status() == 403
    expect put_minimum("intermediate", -1).status() == 400
    expect put_minimum("impossible", 1).status() == 404
    expect minimums() == [0, 5, 0, 0]
  })
}
