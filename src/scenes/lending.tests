// Lending a moth, borrowing it and taking it back.
import tasks
import server/scenarios { hour, wait }
import /src/main { with_emperor }
import ./helpers/game { borrow, collector, lend, pair }

with scenarios

test "a borrowed moth breeds until it's taken back, and its eggs still hatch" {
  with_emperor(() => {
    (ann, bo) = (collector("ann"), collector("bo"))
    id = lend(ann, 2)
    expect lend(ann, 2) == id
    board = bo.get("/species/emperor/loans")
    expect board.int_at("items.size") == 1 and board.text_at("items.0.lender") == "ann"

    borrowed = borrow(bo, id)
    expect borrowed.status() == 201 and borrowed.int_at("number") == 5
    expect borrowed.json_at("origin") == `{"kind":"borrowed","lender":"ann"}`
    expect borrowed.json_at("traits") == ann.get("/species/emperor/moths/2").json_at("traits")
    expect pair(bo, 1, 5).status() == 201

    expect ann.delete("/species/emperor/moths/2/loan").status() == 204
    expect bo.get("/species/emperor/moths/5").json_at("is_on_loan") == "false"
    expect pair(bo, 1, 5).text_at("error") == "taken_back"
    expect borrow(collector("cy"), id).status() == 404

    wait(hour * 7)
    expect bo.get("/species/emperor/clutches/1").int_at("hatchlings.size") == 12
    expect ann.get("/species/emperor/moths").int_at("items.size") == 4

    // If it's lent again, it's still the moth that Bo's notebook knows.
    again = borrow(bo, lend(ann, 2))
    expect again.status() == 200 and again.int_at("number") == 5
  })
}

test "lending or taking back a second time changes nothing, and a loan keeps its id" {
  with_emperor(() => {
    ann = collector("ann")
    first = ann.put("/species/emperor/moths/2/loan", "")
    again = ann.put("/species/emperor/moths/2/loan", "")
    expect first.status() == 201 and again.status() == 200 and again.body == first.body
    expect ann.get("/species/emperor/loans").int_at("items.size") == 1
    expect ann.get("/species/emperor/moths/2").json_at("is_on_loan") == "true"

    for _ in 0..2 {
      expect ann.delete("/species/emperor/moths/2/loan").status() == 204
    }

    expect ann.get("/species/emperor/moths/2").json_at("is_on_loan") == "false"
    expect ann.delete("/species/emperor/moths/1/loan").status() == 204
    missing = ann.delete("/species/emperor/moths/99/loan")
    expect missing.status() == 404 and missing.text_at("error") == "no_moth"
    expect lend(ann, 2) == first.text_at("id")
  })
}

test "a borrower can't lend a moth on or end its loan, and an owner can't borrow it" {
  with_emperor(() => {
    (ann, bo) = (collector("ann"), collector("bo"))
    id = lend(ann, 2)
    expect borrow(ann, id).text_at("error") == "own_moth"
    expect borrow(bo, id).status() == 201
    expect bo.put("/species/emperor/moths/5/loan", "").status() == 403
    expect bo.delete("/species/emperor/moths/5/loan").status() == 403
  })
}

test "a player can lend 50 moths at once, and the newest loan is listed first" {
  with_emperor(() => {
    ann = collector("ann")
    for _ in 0..4 {
      expect pair(ann, 1, 2).status() == 201
      wait(hour * 7)
    }

    for number in 1..=50 { _ = lend(ann, number) }
    expect ann.put("/species/emperor/moths/51/loan", "").text_at("error") == "too_many_loans"
    expect ann.delete("/species/emperor/moths/1/loan").status() == 204
    wait(1s)
    id = lend(ann, 51)
    expect ann.get("/species/emperor/loans").text_at("items.0.id") == id
  })
}

test "a pairing that races a loan's end either lays a whole clutch or none" {
  with_emperor(() => {
    (ann, bo) = (collector("ann"), collector("bo"))
    id = lend(ann, 2)
    borrowings = simulate(only: [], () => tasks.map_index(2, _ => borrow(bo, id).status()))
    expect borrowings.sorted() == [200, 201]

    statuses = simulate(only: [], () => tasks.map_index(2, at => {
      reply = if at == 0 { pair(bo, 1, 5) } else { ann.delete("/species/emperor/moths/2/loan") }
      reply.status()
    }))

    expect statuses == [201, 204] or statuses == [409, 204]
    expect scenarios.stored_rows("genomes").size == if statuses[0] == 201 { 8 + 12 } else { 8 }
  })
}
