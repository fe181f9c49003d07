// What a lender and a borrower can learn from each other.
import server/scenarios { TestClient, anonymous, hour, wait }
import server/two_worlds
import /src/main { with_emperor, with_server }
import ./helpers/game { borrow, collector, define, lend, pair, plain_json }
import ./helpers/players { sign_up }
import ./helpers/routes { show_password_route }

with scenarios

fn genes_of(player: TestClient, number: Int) -> Text {
  player.get("/species/emperor/notebook/{number}").json_at("genes")
}

test "lender and borrower each learn only from their own crosses" {
  with_emperor(() => {
    (ann, bo, cy) = (collector("ann"), collector("bo"), collector("cy"))
    from_looks = [1, 2, 3, 4].map(number => genes_of(ann, number))
    for number in 1..=4 {
      id = lend(ann, number)
      for borrower in [bo, cy] { expect borrow(borrower, id).status() == 201 }
    }

    for (mother, father) in [(5, 6), (7, 8), (5, 8)] {
      expect pair(bo, mother, father).status() == 201
    }

    wait(hour * 7)
    bos_pages = [5, 6, 7, 8].map(number => genes_of(bo, number))
    expect bos_pages != from_looks
    expect [1, 2, 3, 4].map(number => genes_of(ann, number)) == from_looks

    for (mother, father) in [(1, 2), (3, 4), (3, 2)] {
      expect pair(ann, mother, father).status() == 201
    }

    wait(hour * 7)
    expect [1, 2, 3, 4].map(number => genes_of(ann, number)) != from_looks
    expect [5, 6, 7, 8].map(number => genes_of(bo, number)) == bos_pages
    expect [5, 6, 7, 8].map(number => genes_of(cy, number)) == from_looks
  })
}

test "borrowing a whole family doesn't tell the notebook that they're related" {
  with_emperor(() => {
    (ann, bo) = (collector("ann"), sign_up("bo"))
    from_looks = [1, 2].map(number => genes_of(ann, number))
    expect pair(ann, 1, 2).status() == 201
    wait(hour * 7)
    expect [1, 2].map(number => genes_of(ann, number)) != from_looks

    for number in 1..=16 {
      if number == 9 { wait(hour * 24) }  // for Bo's borrowing places
      expect borrow(bo, lend(ann, number)).int_at("number") == number
    }

    expect [1, 2].map(number => genes_of(bo, number)) == from_looks
    expect not bo.get("/species/emperor/moths").contains("mother")
    expect not bo.get("/species/emperor/loans").contains("mother")
  })
}

// This runs in two worlds, and Bo pairs Ann's moth in only one. Then Ann and a guest try every
// route, and the test fails if they're sent anything different.
test "a lender can't tell that her moth has been paired" {
  set_time_limit(5m)

  // Trying a catch waits a day for the trap, and by then Bo is rightly on the leaderboard.
  two_worlds.run(with_server, except: ["POST /species/:species/catches"], worlds => {
    // Each word of the scene is tried in each input, and the real emperor has too many.
    define(plain_json.replace("plain", "emperor"))
    (ann, bo) = (collector("ann"), collector("bo"))
    expect borrow(bo, lend(ann, 2)).status() == 201
    show_password_route([ann])
    _ = worlds.secretly(owner: bo, outsiders: [ann, anonymous()], () => pair(bo, 1, 5))
  })
}
