// How a list is sent a portion at a time.
import server/scenarios { Reply, hour, wait }
import /src/main { with_emperor }
import ./helpers/game { collector, pair }

with scenarios

test "an empty `from` still starts at the top, and an empty `limit` is still refused" {
  with_emperor(() => {
    ann = collector("ann")
    expect ann.get("/species/emperor/notebook?from=").int_at("items.size") == 4
    expect ann.get("/species/emperor/notebook?limit=").status() == 400
    expect ann.get("/species/emperor/moths?limit=").status() == 400
  })
}

test "a `from` that's another list's or another player's starts at the top" {
  with_emperor(() => {
    (ann, bo) = (collector("ann"), collector("bo"))
    for _ in 0..2 { expect pair(ann, 1, 2).status() == 201 }
    from_the_top = ann.get("/species/emperor/moths").body
    for other in [
      ann.get("/species/emperor/clutches?limit=1"),
      bo.get("/species/emperor/moths?limit=1"),
    ] {
      expect ann.get("/species/emperor/moths?from={other.text_at("next")}").body == from_the_top
    }
  })
}

test "the moths and the notebook take each other's `next`" {
  with_emperor(() => {
    ann = collector("ann")
    for (first, second, number_field) in [
      ("moths?limit=3", "notebook?", "moth.number"),
      ("notebook?limit=3", "moths?", "number"),
      ("moths?limit=2", "notebook?sex=female&", "moth.number"),
    ] {
      next = ann.get("/species/emperor/{first}").text_at("next")
      rest = ann.get("/species/emperor/{second}from={next}")
      expect rest.int_at("items.size") == 1 and rest.int_at("items.0.{number_field}") == 1
      expect rest.json_at("next") == "null"
    }
  })
}

fn numbers_in(listed: Reply, field: Str) -> List<Int> {
  List.filled_by(listed.int_at("items.size"), at => listed.int_at("items.{at}.{field}"))
}

fn counting_down(first: Int, last: Int) -> List<Int> {
  List.filled_by(first - last + 1, at => first - at)
}

test "a list has 50 items unless it's asked for up to 100, and the notebook has up to 10" {
  with_emperor(() => {
    ann = collector("ann")
    expect pair(ann, 1, 2, repeat: 3).status() == 201
    wait(hour * 25)

    usual = ann.get("/species/emperor/moths")
    expect numbers_in(usual, "number") == counting_down(52, 3) and usual.json_at("next") != "null"
    whole = ann.get("/species/emperor/moths?limit=100")
    expect numbers_in(whole, "number") == counting_down(52, 1) and whole.json_at("next") == "null"
    expect numbers_in(ann.get("/species/emperor/notebook"), "moth.number") == counting_down(52, 43)

    for query in ["moths?limit=101", "moths?limit=0", "notebook?limit=11"] {
      refused = ann.get("/species/emperor/{query}")
      expect refused.status() == 400 and refused.text_at("error") == "bad_request"
      expect refused.text_at("field") == "limit"
    }
  })
}
