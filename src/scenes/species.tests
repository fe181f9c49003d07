// Defining a species, and reading it.
import server/scenarios { anonymous, kill, start }
import /src/main { with_server }
import /src/samples { emperor_json }
import ./helpers/players { log_in, sign_up }

with scenarios

test "only the keeper defines a species, and only once" {
  with_server(() => {
    keeper = log_in("keeper")
    expect anonymous().post("/species", emperor_json()).status() == 401
    expect sign_up("ann").post("/species", emperor_json()).status() == 403
    expect keeper.post("/species", emperor_json()).status() == 201

    kill()
    start([])
    expect keeper.post("/species", emperor_json()).text_at("error") == "already_defined"
  })
}

test "a flawed species is refused, with the field to mend" {
  with_server(() => {
    refused = log_in("keeper").post("/species", emperor_json().replace(`["iris"]`, `["veil"]`))
    expect refused.status() == 400 and refused.text_at("field") == "genes[3].alleles[1].masks"
    expect refused.text_at("message").contains("listed after")
  })
}

// The emperor's definition under another name, with these for its hours, its first allele's wild
// share and its first chromosome's length.
fn luna_json(hours: Int = 6, share: Int = 85, length: Int = 100) -> Text {
  emperor_json()
    .replace("emperor", "luna")
    .replace(`"hatch_hours": 6`, "\"hatch_hours\": {hours}")
    .replace(`"wild_share": 85`, "\"wild_share\": {share}")
    .replace(`"length": 100`, "\"length\": {length}")
}

test "a species may reach each limit, and not pass it" {
  scaled = `{"name": "scaled", "look": "velvety wings", "wild_share": 85},`
  with_server(() => {
    keeper = log_in("keeper")
    for (definition, field) in [
      (luna_json(hours: 0), "hatch_hours"),
      (luna_json(hours: 169), "hatch_hours"),
      (luna_json(share: 0), "genes[0].alleles[0].wild_share"),
      (luna_json(share: 1_001), "genes[0].alleles[0].wild_share"),
      (luna_json(length: 201), "chromosomes[0].length"),
      (luna_json().replace(scaled, ""), "genes[0].alleles"),
    ] {
      refused = keeper.post("/species", definition)
      expect refused.status() == 400 and refused.text_at("error") == "bad_request"
      expect refused.text_at("field") == field
    }

    expect keeper.post("/species", luna_json(hours: 168, share: 1_000, length: 200)).status() == 201
  })
}

test "anyone can read the species, a portion at a time" {
  with_server(() => {
    keeper = log_in("keeper")
    for name in ["emperor", "luna"] {
      expect keeper.post("/species", emperor_json().replace("emperor", name)).status() == 201
    }

    first = anonymous().get("/species?limit=1")
    expect first.json_at("items") == `["emperor"]`
    expect anonymous().get("/species?from={first.text_at("next")}").body
      == `{"items":["luna"],"next":null}`
    expect anonymous().get("/species/luna").text_at("genes.1.alleles.0.masks.1") == "eyespots"
    expect anonymous().get("/species/atlas").status() == 404
  })
}
