test "a gallery is stored as the first version stored it, and reads back" (
  drawings: List<Drawing>,
) {
  gallery = Gallery { cards: drawings.map(first => Card(Id { first }, first.lamp)) }
  expect to_text(gallery) == "\{\"drawings\":{json.encode(drawings)}}"
  expect from_text(to_text(gallery))?.cards.map(card => card.drawing()) == drawings
}

test "cards keep their ids and lamps in storage" (cards: List<Card>) {
  gallery = Gallery { cards: told_apart(cards) }
  expect to_text(gallery) == json.encode(gallery) and from_text(to_text(gallery)) == gallery
}

test "text that can't be divided into drawings is refused, and text with none is an empty gallery" {
  for text in ["", "7", `{"drawings":[{}`, `{"drawings":{}}`] { expect from_text(text) is none }
  for text in [`{}`, `{"drawings":null}`] { expect from_text(text) == Gallery {} }
}
