// Defining a species, and reading it.
import server/scenarios { anonymous, kill, start }
import /src/main { with_server }
import /src/samples { emperor_json }
import ./helpers/players { log_in, sign_up }

with scenarios

test "only the keeper defines a species, and only once" {
  with_server(() => {
    keeper = log_in("keeper")
    expect anonymous().post("/species", emperor_json()).status() == 401
    expect sign_up("ann").post("/species", emperor_json()).status() == 403
    expect keeper.post("/species", emperor_json()).status() == 201

    kill()
    start([])
    expect keeper.post("/species", emperor_json()).text_at("error") == "already_defined"
  })
}

test "a flawed species is refused, with the field to mend" {
  with_server(() => {
    refused = log_in("keeper").post("/species", emperor_json().replace(`["iris"]`, `["veil"]`))
    expect refused.status() == 400 and refused.text_at("field") == "genes[3].alleles[1].masks"
    expect refused.text_at("message").contains("listed after")
  })
}

test "anyone can read the species, a page at a time" {
  with_server(() => {
    keeper = log_in("keeper")
    for name in ["emperor", "luna"] {
      expect keeper.post("/species", emperor_json().replace("emperor", name)).status() == 201
    }

    first = anonymous().get("/species?limit=1")
    expect first.json_at("items") == `["emperor"]`
    expect anonymous().get("/species?from={first.text_at("next")}").body
      == `{"items":["luna"],"next":null}`
    expect anonymous().get("/species/luna").text_at("genes.1.alleles.0.masks.1") == "eyespots"
    expect anonymous().get("/species/atlas").status() == 404
  })
}
