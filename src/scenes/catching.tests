// Catching wild moths.
import server/scenarios { hour, wait }
import /src/main { with_emperor }
import ./helpers/game { collector }
import ./helpers/players { sign_up }

with scenarios

test "a trap catches two females and two males a day" {
  with_emperor(() => {
    ann = sign_up("ann")
    caught = ann.post("/species/emperor/catches", "")
    expect caught.int_at("moths.size") == 4 and caught.is_time_near("next_catch_at", 24h)
    expect caught.text_at("moths.0.description").starts_with("A female with ")
    expect caught.text_at("moths.3.description").starts_with("A male with ")
    expect ann.get("/species/emperor/moths/4").body == caught.json_at("moths.3")

    wait(hour * 23)
    early = ann.post("/species/emperor/catches", "")
    expect early.status() == 429 and early.header("retry-after").to_int() is some(3_590..=3_600)

    wait(hour)
    expect ann.post("/species/emperor/catches", "").int_at("moths.0.number") == 5
    listed = ann.get("/species/emperor/moths")
    expect listed.int_at("items.size") == 8 and listed.int_at("items.0.number") == 8
  })
}

test "each player has their own moths and their own trap" {
  with_emperor(() => {
    (ann, bo) = (collector("ann"), sign_up("bo"))
    expect bo.get("/species/emperor/moths/1").status() == 404
    expect bo.get("/species/emperor/moths").int_at("items.size") == 0
    expect bo.post("/species/emperor/catches", "").int_at("moths.0.number") == 1
    expect ann.post("/species/atlas/catches", "").status() == 404
  })
}
