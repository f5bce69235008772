// The proof that a wall's deletions can be taken back in any order. The page runs none of this.
// `all_go_back` says what's proved, and the rest only serves it.
part of wall

// Whichever cards a tab deletes, and in whatever order it takes that back, the gallery is as it was
// once no deletion is left. Each step deletes one of the cards, or else takes its deletion back.
pub fn all_go_back(cards: List<Card>, steps: [Size]) -> Bool {
  require are_told_apart(cards) and steps.all(at => at < cards.size)

  claim result

  var gallery = Gallery { cards }, wall = Wall()
  var offered = List<Deletion?>.filled(cards.size, none)
  wall.follow(gallery)
  for at in steps {
    invariant wall.has_only(cards, gallery) and offered.size == cards.size
    invariant every i, place in wall.places {
      offered[i] == if place.is_gap { some(Deletion { number: i, card: cards[i] }) } else { none }
    }

    if offered[at] is not none {
      take_back_one(edit wall, edit gallery, cards, at)
      offered[at] = none
    } else {
      offered[at] = delete_one(edit wall, edit gallery, cards, at)
    }
  }

  offered.any(deletion => deletion is not none) or gallery.cards == cards
}

fn are_told_apart(cards: [Card]) -> Bool {
  every at, card in cards { cards[..at].all(earlier => earlier.id() != card.id()) }
}

// It has a place for each of these cards and nothing else, and the gallery has those that hang.
spec fn Wall.has_only(self, cards: [Card], gallery: Gallery) -> Bool {
  @places.size == cards.size and hanging(@places) == gallery.cards and every at, place in @places {
    place.number == at
      and place.card == cards[at]
      and place.same_as.is_empty()
      and not place.has_lost_id
  }
}

// The cards on either side of a place are told from its own, and from each other, by their ids.
proof fn splits_at(places: [Place], at: Size) {
  require at < places.size and every i, place in places {
    not place.has_lost_id and every earlier in places[..i] { earlier.card.id() != place.card.id() }
  }

  spec (newer, older) = (places[..at], places[at + 1..])
  claim hanging(places) == hanging(newer) + hanging([places[at]]) + hanging(older)
  claim every card in hanging(newer) {
    card.id() != places[at].card.id() and every place in older { place.card.id() != card.id() }
  }

  claim every card in hanging(older) {
    card.id() != places[at].card.id()
      and any place in older { place.card.id() == card.id() and not place.has_lost_id }
  }
}

proof fn leaves_the_rest(newer: [Card], card: Card, older: [Card]) {
  require every other in newer { other.id() != card.id() }
  require every other in older { other.id() != card.id() }

  claim (newer + [card] + older).filter(other => other.id() != card.id()) == newer + older
}

fn delete_one(edit wall: Wall, edit gallery: Gallery, cards: [Card], at: Size) -> Deletion? {
  proved require are_told_apart(cards) and wall.has_only(cards, gallery)
  proved require at < cards.size and not wall.places[at].is_gap

  claim wall.has_only(cards, gallery) and result == Deletion { number: at, card: cards[at] }
  claim every i, place in wall.places { place.is_gap == (i == at or (old wall).places[i].is_gap) }

  spec before = wall.places
  spec (newer, older) = (hanging(before[..at]), hanging(before[at + 1..]))
  proof splits_at(before, at)
  proof leaves_the_rest(newer, cards[at], older)
  prove every place in before {
    if place.is_gap { not gallery.has(place.card.id()) }
  }

  prove gallery.cards == newer + [cards[at]] + older
  deletion = wall.take_down(cards[at], gallery)
  prove wall.places == before[..at] + [Place { ..before[at], is_gap: true }] + before[at + 1..]
  gallery.remove(cards[at].id())
  prove gallery.cards == newer + older
  deletion
}

fn take_back_one(edit wall: Wall, edit gallery: Gallery, cards: [Card], at: Size) {
  proved require are_told_apart(cards) and wall.has_only(cards, gallery)
  proved require at < cards.size and wall.places[at].is_gap

  claim wall.has_only(cards, gallery)
  claim every i, place in wall.places { place.is_gap == (i != at and (old wall).places[i].is_gap) }

  spec before = wall.places
  spec (newer, older) = (hanging(before[..at]), hanging(before[at + 1..]))
  proof splits_at(before, at)
  prove every place in before {
    if place.is_gap { not gallery.has(place.card.id()) }
  }

  prove gallery.cards == newer + older
  taken = wall.take_back(Deletion { number: at, card: cards[at] }, gallery, gallery)
  prove taken is not none
  back = taken else return
  prove wall.places == before[..at] + [Place { ..before[at], is_gap: false }] + before[at + 1..]
  prove back.card == cards[at]
  prove every id: Id {
    back.older.has(id)
      == any place in before[at + 1..] { place.card.id() == id and not place.has_lost_id }
  }

  prove every card in newer { not back.older.has(card.id()) }
  prove every card in older { back.older.has(card.id()) }
  prove every i, other in gallery.cards { back.older.has(other.id()) == (i >= newer.size) }
  prove gallery.cards[..newer.size] == newer and gallery.cards[newer.size..] == older
  prove not gallery.has(back.card.id())
  gallery.put_back(back.card, back.older)
  prove gallery.cards == newer + [cards[at]] + older
}
