// Searching a notebook.
import server/scenarios
import /src/main { with_emperor, with_loaded_dice }
import ./helpers/dice { Dice, DiceBox, ann_with_duos, ghost_and_jade_collector, hatch_duos }
import ./helpers/game { search }
import ./helpers/players { sign_up }

with scenarios

test "a search by sex and looks comes in portions, newest first" with Dice = DiceBox {} {
  with_loaded_dice(() => {
    ann = ann_with_duos()
    hatch_duos(ann)
    expect search(ann, "sex=male&limit=4", "duo") == [[16, 14, 12, 10], [8, 6, 4, 2]]
    expect search(ann, "shows=color:pale,spots:dotted", "duo") == [[16, 15, 12, 11, 8, 7, 4, 2]]
    expect search(ann, "sex=female&shows=color%3Adark&limit=2", "duo") == [[13, 9], [5, 3], [1]]
    expect search(ann, "shows=color:pale,color:dark", "duo") == [[]]
    expect search(sign_up("bo"), "sex=male", "duo") == [[]]
  })
}

test "a search's `next` is the list's own, from the last moth that it examined"
    with Dice = DiceBox {} {
  with_loaded_dice(() => {
    ann = ann_with_duos()
    hatch_duos(ann)

    // The males have the even numbers, so each reply also examines the female after its last.
    for limit in 1..=8 {
      males = ann.get("/species/duo/notebook?sex=male&limit={limit}")
      expect males.json_at("next")
        == ann.get("/species/duo/moths?limit={2 * limit}").json_at("next")
    }
  })
}

test "a search finds the carriers that a clutch has proved" with Dice = DiceBox {} {
  with_loaded_dice(() => {
    ann = ann_with_duos()
    expect search(ann, "must_carry=color:pale", "duo") == [[4, 2]]
    hatch_duos(ann)
    expect search(ann, "must_carry=color:pale", "duo")
      == [[16, 15, 14, 13, 12, 11, 10, 9, 8, 7], [6, 5, 4, 2, 1]]
    expect search(ann, "could_carry=color:pale", "duo")
      == [[16, 15, 14, 13, 12, 11, 10, 9, 8, 7], [6, 5, 4, 3, 2, 1]]
    expect search(ann, "sex=female&shows=color:dark&must_carry=color:pale", "duo")
      == [[13, 9, 5, 1]]
    expect search(ann, "sex=female&must_carry=color:dark,color:pale", "duo") == [[13, 9, 5, 1]]
    expect search(ann, "shows=color:pale&could_carry=color:dark", "duo") == [[]]
  })
}

test "a masked gene shows nothing, and could carry anything" with Dice = DiceBox {} {
  with_loaded_dice(() => {
    ann = ghost_and_jade_collector()
    expect search(ann, "could_carry=ground:jade") == [[4, 3, 2, 1]]
    expect search(ann, "shows=ground:jade") == [[4, 2]]
    expect search(ann, "must_carry=ground:jade") == [[4, 2]]
    expect search(ann, "shows=ground:soot") == [[]]
  })
}

test "a bad filter is refused by name, even in an empty notebook" {
  with_emperor(() => {
    ann = sign_up("ann")
    for field in ["sex", "shows", "must_carry", "could_carry"] {
      for value in ["", "both", "fringe", "fringe:jade", "wings:gilt", "fringe:gilt&{field}=male"] {
        refused = ann.get("/species/emperor/notebook?{field}={value}")
        expect refused.status() == 400 and refused.text_at("error") == "bad_request"
        expect refused.text_at("field") == field
      }
    }
  })
}
