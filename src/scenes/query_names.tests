// The names that a route takes in its query.
import json
import server/scenarios { Reply, anonymous }
import /src/main { with_emperor }
import /src/moths
import ./helpers/game { clutches_of, collector, pairing_body }
import ./helpers/players { bearer_of, log_in }
import ./helpers/routes { every_route }

with scenarios

fn expect_unknown(reply: Reply, name: Str) {
  expect reply.status() == 400 and reply.text_at("error") == "unknown_name"
  expect reply.text_at("field") == name
}

test "a query name that a route doesn't take is refused, after a bad token and before the rest" {
  with_emperor(() => {
    ann = collector("ann")
    for (path, name) in [
      ("emperor/notebook?mustcarry=fringe:gilt", "mustcarry"),
      ("emperor/notebook?sex=male&might_carry=fringe:gilt&x=1", "might_carry"),
      ("emperor/notebook?Sex=male", "Sex"),
      ("emperor/moths?sex=female", "sex"),
      ("emperor/loans?shows=ground:jade", "shows"),
      ("emperor/cabinet?limit=1", "limit"),
      ("emperor/notebook/99?x", "x"),
      ("emperor/forecast?mother=1&father=99&wnat=fringe:gilt", "wnat"),
      ("emperor/notebook?shows=wings:gilt&x", "x"),
      ("emperor/moths/first?x", "x"),
      ("atlas/moths?x", "x"),
    ] {
      expect_unknown(ann.get("/species/{path}"), name)
      expect anonymous().get("/species/{path}").status() == 401
      expect bearer_of("a token that nobody has").get("/species/{path}").status() == 401
    }

    expect_unknown(anonymous().get("/species?x=1"), "x")
    expect_unknown(ann.post("/invitations?x=1", ""), "x")
    expect ann.get("/species/emperor/moths?=1").text_at("error") == "unknown_name"
    expect_unknown(ann.post("/species/emperor/clutches?repeat=3", pairing_body(1, 2)), "repeat")
    expect clutches_of(ann).is_empty()
  })
}

test "a path or a method with no route is refused before its query is" {
  with_emperor(() => {
    (lost, wrong) = (anonymous().get("/nowhere?x=1"), anonymous().delete("/species?x=1"))
    expect lost.status() == 404 and lost.text_at("error") == "no_route"
    expect wrong.status() == 405 and wrong.text_at("error") == "bad_method"
  })
}

test "an empty query, a spare &, an odd `from` and an escaped name are all taken" {
  with_emperor(() => {
    ann = collector("ann")
    for (query, numbers) in [
      ("", "[4, 3, 2, 1]"),
      ("limit=2&", "[4, 3]"),
      ("from=zz", "[4, 3, 2, 1]"),
    ] {
      listed = ann.get("/species/emperor/moths?{query}").json_at("items")
      expect "{json.decode<List<moths.MothView>>(listed).map(moth => moth.number)}" == numbers
    }

    escaped = ann.get("/species/emperor/notebook?must%5Fcarry=fringe:gilt")
    expect escaped.status() == 200
    expect escaped.body == ann.get("/species/emperor/notebook?must_carry=fringe:gilt").body
    expect anonymous().get("/healthz?x=1").status() == 200
  })
}

test "every list takes `from` and `limit`" {
  with_emperor(() => {
    ann = collector("ann")
    expect ann.get("/species?from=&limit=1").status() == 200
    for list in ["moths", "clutches", "notebook", "loans", "leaderboard"] {
      expect ann.get("/species/emperor/{list}?from=&limit=1").status() == 200
    }
  })
}

// Each route's names, those of bodies and paths, and some near misses.
const likely_names = "from,limit,sex,shows,must_carry,could_carry,mother,father,want,repeat,"
  + "species,number,name,password,Limit,limit ,limit[],must-carry,?limit,x;limit,a&b=c,r\u{e9}p"

// No name can have the value %zz. So a route has to refuse it whether or not it takes that name,
// and this test needs no list of which route takes what.
test "no route ignores any name in its query" (letters: [u8; 3]) {
  set_time_limit(5m)
  drawn = letters.map(letter => "{Char(' ' + letter % 95)}").join("")
  with_emperor(() => {
    keeper = log_in("keeper")
    expect keeper.post("/species/emperor/catches", "").status() == 201
    saved = scenarios.stored_rows()
    for route in every_route().filter(route => not route.ends_with("/healthz")) {
      [method, path] = route.words().list() else panic("a route has a method and a path")
      needed = if path.ends_with("/forecast") { "mother=1&father=2&" } else { "" }
      for name in likely_names.split(',').list() + [drawn] {
        refused = keeper.call(method, "{path}?{needed}{name.percent_encode()}=%zz", "")
        expect refused.status() == 400 and refused.text_at("field") == name
      }
    }

    expect scenarios.stored_rows() == saved
  })
}
