fn drawn_names(names: [Text], seed: Str) -> List<Text> { draw(names, seed).map(at => names[at]) }

// The expected orders come from sha256sum. A registrar may publish a draw, so it must never change.
test "names are drawn in the order of their hashes" {
  names: List<Text> = ["Ann", "Bob", "Cy", "Dee", "Zoë"]
  expect drawn_names(names, "spring") == ["Bob", "Ann", "Cy", "Zoë", "Dee"]
  expect drawn_names(names, "autumn") == ["Ann", "Zoë", "Cy", "Dee", "Bob"]
}

test "every name is drawn once" (names: List<Text>, seed: Text) {
  expect draw(names, seed).sorted() == List.filled_by(names.size, at => Size(at))
}

test "the order of the list doesn't matter" (names: List<Text>, seed: Text) {
  expect drawn_names(names.reversed(), seed) == drawn_names(names, seed)
}

test "a late entry leaves the others in the same order" (names: List<Text>, late: Text) {
  expect draw(names + [late], "spring").filter(at => at < names.size) == draw(names, "spring")
}
