import ./samples { emperor }

test "a list keeps its order, and may name a gene twice" {
  expect parse(emperor(), "shows", "bands:marbled,ground:jade,ground:soot")
    == [Trait { gene: 2, allele: 2 }, Trait { gene: 1, allele: 3 }, Trait { gene: 1, allele: 0 }]
}

test "a list that's empty, malformed or of another species is refused" {
  list = each(
    "",
    ",",
    ":",
    "fringe",
    "fringe:",
    ":gilt",
    "fringe:jade",
    "wings:gilt",
    "fringe:gilt,",
    ",fringe:gilt",
    "fringe:gilt:gilt",
    "fringe:gilt, veil:ghost",
    "Fringe:gilt",
  )
  expect parse(emperor(), "shows", list) fails error.Error { status: 400, .. }
}
