// These tests run the real server on a simulated network, disk and clock.
import server/scenarios { TestClient, anonymous, as_user, hour, kill, start, wait }
import ./samples { emperor_json }

with scenarios

fn with_server(scene: fn()) {
  scenarios.run(main, settings: ["KEEPER_NAME=keeper", "KEEPER_PASSWORD=keeper password"], scene)
}

fn sign_up(name: Str) -> TestClient {
  as_user(name).with_login(anonymous().post("/join", "name={name}&password={name}+password", :form))
}

fn log_in(name: Str) -> TestClient {
  as_user(name)
    .with_login(anonymous().post("/login", "name={name}&password={name}+password", :form))
}

// Runs the scene on a server whose keeper has defined the emperor.
fn with_emperor(scene: fn()) {
  with_server(() => {
    expect log_in("keeper").post("/species", emperor_json()).status() == 201
    scene()
  })
}

// A new player, whose moths 1 and 3 are female, and 2 and 4 male.
fn collector(name: Str) -> TestClient {
  player = sign_up(name)
  expect player.post("/species/emperor/catches", "").status() == 201
  player
}

test "only the keeper defines a species, and only once" {
  with_server(() => {
    keeper = log_in("keeper")
    expect anonymous().post("/species", emperor_json()).status() == 401
    expect sign_up("ann").post("/species", emperor_json()).status() == 403
    expect keeper.post("/species", emperor_json()).status() == 201

    kill()
    start([])
    expect keeper.post("/species", emperor_json()).text_at("error") == "already_defined"
  })
}

test "a flawed species is refused, with the field to mend" {
  with_server(() => {
    refused = log_in("keeper").post("/species", emperor_json().replace(`["iris"]`, `["veil"]`))
    expect refused.status() == 400 and refused.text_at("field") == "genes[3].alleles[1].masks"
    expect refused.text_at("message").contains("listed after")
  })
}

test "anyone can read the species, a page at a time" {
  with_server(() => {
    keeper = log_in("keeper")
    for name in ["emperor", "luna"] {
      expect keeper.post("/species", emperor_json().replace("emperor", name)).status() == 201
    }

    first = anonymous().get("/species?limit=1")
    expect first.json_at("items") == `["emperor"]`
    expect anonymous().get("/species?from={first.text_at("next")}").body
      == `{"items":["luna"],"next":null}`
    expect anonymous().get("/species/luna").text_at("genes.1.alleles.0.masks.1") == "eyespots"
    expect anonymous().get("/species/atlas").status() == 404
  })
}

test "a trap catches two females and two males a day" {
  with_emperor(() => {
    ann = sign_up("ann")
    caught = ann.post("/species/emperor/catches", "")
    expect caught.int_at("moths.size") == 4 and caught.is_time_near("next_catch_at", 24h)
    expect caught.text_at("moths.0.description").starts_with("A female with ")
    expect caught.text_at("moths.3.description").starts_with("A male with ")
    expect ann.get("/species/emperor/moths/4").body == caught.json_at("moths.3")

    wait(hour * 23)
    early = ann.post("/species/emperor/catches", "")
    expect early.status() == 429 and early.header("retry-after").to_int() is some(3_590..=3_600)

    wait(hour)
    expect ann.post("/species/emperor/catches", "").int_at("moths.0.number") == 5
    listed = ann.get("/species/emperor/moths")
    expect listed.int_at("items.size") == 8 and listed.int_at("items.0.number") == 8
  })
}

test "each player has their own moths and their own trap" {
  with_emperor(() => {
    (ann, bo) = (collector("ann"), sign_up("bo"))
    expect bo.get("/species/emperor/moths/1").status() == 404
    expect bo.get("/species/emperor/moths").int_at("items.size") == 0
    expect bo.post("/species/emperor/catches", "").int_at("moths.0.number") == 1
    expect ann.post("/species/atlas/catches", "").status() == 404
  })
}
