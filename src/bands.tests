import server/scenarios
import ./gym { add_row, head, hire, put_minimum, reset_wall, with_server }

fn minimums() -> List<Int> {
  shown = head().get("/bands")
  List.filled_by(shown.int_at("bands.size"), at => shown.int_at("bands.{at}.minimum"))
}

test "only the head setter chooses a band's minimum" with scenarios {
  with_server(() => {
    expect minimums() == [0, 0, 0, 0]
    expect put_minimum("intermediate", 5).text_at("name") == "intermediate"
    expect hire("ann").put("/bands/intermediate", `{"minimum":0}`).status() == 403
    expect put_minimum("intermediate", -1).status() == 400
    expect put_minimum("impossible", 1).status() == 404
    expect minimums() == [0, 5, 0, 0]
  })
}

test "each grade is counted in its band" with scenarios {
  with_server(() => {
    for grade in 0..=17 {
      add_row(["line-{grade}"])
      reset_wall(head(), [("line-{grade}", "red V{grade}")])
    }

    shown = head().get("/bands")
    expect List.filled_by(4, at => shown.int_at("bands.{at}.routes")) == [3, 3, 3, 9]
    expect shown.json_at("bands.1")
      == `{"name":"intermediate","easiest":3,"hardest":5,"minimum":0,"routes":3}`
  })
}
