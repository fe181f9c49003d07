// How a list is sent a portion at a time.
import server/scenarios
import /src/main { with_emperor }
import ./helpers/game { collector, pair }

with scenarios

test "an empty `from` still asks for the first page, and an empty `limit` is still refused" {
  with_emperor(() => {
    ann = collector("ann")
    expect ann.get("/species/emperor/notebook?from=").int_at("items.size") == 4
    expect ann.get("/species/emperor/notebook?limit=").status() == 400
    expect ann.get("/species/emperor/moths?limit=").status() == 400
  })
}

test "a `from` that's another list's or another player's gives the first page" {
  with_emperor(() => {
    (ann, bo) = (collector("ann"), collector("bo"))
    for _ in 0..2 { expect pair(ann, 1, 2).status() == 201 }
    first_page = ann.get("/species/emperor/moths").body
    for other in [
      ann.get("/species/emperor/clutches?limit=1"),
      bo.get("/species/emperor/moths?limit=1"),
    ] {
      expect ann.get("/species/emperor/moths?from={other.text_at("next")}").body == first_page
    }
  })
}
