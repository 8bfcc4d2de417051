import ./samples { identifiers, offer }

fn winner(offers: [Offer], system: Str = "os-11") -> Text? {
  offers[(try Ranking(offers, system).choose(identifiers("exact chip class"))).offer].name
}

test "a more specific match beats a newer one, whichever went live first" {
  (specific, general) =
    (offer("specific", 1, "exact"), offer("general", 4_000_000_000, "chip class"))
  expect winner([specific, general]) == "specific" and winner([general, specific]) == "specific"
}

test "a package is ranked by its most specific claim" {
  expect winner([offer("a", 9, "chip"), offer("b", 1, "class exact")]) == "b"
}

test "between equal matches the newer wins, and a tie stays with the first" {
  expect winner([offer("a", 1, "chip"), offer("b", 3, "chip"), offer("c", 2, "chip")]) == "b"
  expect winner([offer("z", 1, "chip"), offer("a", 1, "chip")]) == "z"
}

test "a package for another system or device is never chosen" {
  offers = [
    offer("a", 1, "exact", "os-10"),
    offer("b", 1, "class"),
    offer("c", 1, "other", "os-12"),
  ]
  expect winner(offers) == "b" and winner(offers, "os-10") == "a"
  expect winner(offers, "os-12") is none and winner([]) is none
}
