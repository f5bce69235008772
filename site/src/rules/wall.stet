// A tab's cards together with the gaps that its deletions have left, so that those can be taken
// back in any order.
import ./card { Card, Id, free_id }
import ./drawing { Drawing }
import ./gallery { Gallery }

// A deleted card's id can go to another, so a place is known by its number.
data Place {
  number: Size,
  card: Card,
  is_gap: Bool = false,
  has_lost_id: Bool = false,

  // Two places may be one drawing that was deleted and saved again, if each has the other here.
  same_as: List<Size> = [],
}

// The places are in the gallery's order.
pub type Wall { places: List<Place>, next_number: Size }

pub type Deletion { number: Size, card: Card }

// A card that's to go back, and the ids that belong behind it, whether or not they're deleted too.
pub data Return { card: Card, older: Set<Id> }

pub fn Wall.new() -> Wall { Wall { places: [], next_number: 0 } }

// Leaves a gap for a card that's about to be deleted.
pub fn Wall.take_down(edit self, card: Card, shown: Gallery) -> Deletion? {
  @follow(shown)
  at = try @places.find_where(place => not place.is_gap and place.card == card)
  @places[at].is_gap = true
  Deletion { number: @places[at].number, card }
}

// Call this once a deletion can no longer be taken back.
pub fn Wall.close(edit self, deletion: Deletion) {
  @places.retain(place => place.number != deletion.number)
}

// It gives none if the drawing is there already, having been saved again.
pub fn Wall.take_back(edit self, deletion: Deletion, shown: Gallery, stored: Gallery) -> Return? {
  claim if result is some(back) {
    back.card.drawing() == deletion.card.drawing() and not shown.has(back.card.id())
  } else {
    shown.shows(deletion.card.drawing())
  }

  @follow(shown)
  at = @places.find_where(place => place.is_left_by(deletion))
    else panic("a deletion is taken back only once")
  (gap, drawing) = (@places[at], deletion.card.drawing())
  if @places.find_where(it => it.shows(drawing) and it.is_same_as(gap)) is some(other) {
    // It can't also stand for a look-alike that hung beside this one.
    @places[other].same_as.retain(number => gap.same_as.has(number))
    @places.remove(at)
    return none
  }

  card = if gap.has_lost_id {
    Card(free_id(drawing, id => shown.has(id) or stored.has(id)), drawing.lamp)
  } else {
    gap.card
  }

  // From now on it's a different card from any that it hangs beside.
  same_as = gap.same_as.filter(number => @places.any(it => it.number == number and it.is_gap))
  @places[at] = Place { number: gap.number, card, same_as }
  Return { card: @places[at].card, older: ids_of(@places[at + 1..]) }
}

fn ids_of(places: [Place]) -> Set<Id> {
  claim every id: Id {
    result.has(id) == any place in places { place.card.id() == id and not place.has_lost_id }
  }

  Set.of(places.filter(place => not place.has_lost_id).map(place => place.card.id()))
}

fn Place.is_left_by(self, deletion: Deletion) -> Bool {
  @is_gap and @number == deletion.number and @card == deletion.card
}

fn Place.shows(self, drawing: Drawing) -> Bool { not @is_gap and @card.drawing() == drawing }

fn Place.is_same_as(self, other: Place) -> Bool {
  @same_as.has(other.number) and other.same_as.has(@number)
}

fn hanging(places: [Place]) -> List<Card> {
  places.filter(place => not place.is_gap).map(place => place.card)
}

// Takes in what has been saved, relit or deleted meanwhile, in any tab.
fn Wall.follow(edit self, shown: Gallery) {
  claim hanging(@places) == shown.cards
  claim if hanging(old @places) == shown.cards
      and every place in old @places { not (place.is_gap and shown.has(place.card.id())) } {
    @places == old @places
  }

  if hanging(@places) != shown.cards { @rehang(shown.cards) }
  for edit place in @places {
    if place.is_gap and shown.has(place.card.id()) { place.has_lost_id = true }
  }
}

// Each gap stays just ahead of the first place that was older than it.
fn Wall.rehang(edit self, cards: [Card]) {
  claim hanging(@places) == cards
  claim if (old @places).is_empty() {
    @places.size == cards.size and every at, place in @places {
      place == Place { number: old @next_number + at, card: cards[at] }
    }
  }

  known = Map.of(@places.filter(place => not place.is_gap), place => (place.card.id(), place))
  var places = List<Place>()
  for at, card in cards {
    invariant hanging(places) == cards[..at]

    was = known.get(card.id()) else Place { number: @next_number + at, card }
    places.push(Place { number: was.number, card, same_as: was.same_as })
  }

  for at, was in reverse @places {
    invariant hanging(places) == cards

    if not was.is_gap { continue }
    var gap = copy was
    pair_up(edit gap, edit places, first_new: @next_number)
    older = Set.of(@places[at + 1..].map(place => place.number))
    places.insert(places.find_where(place => older.has(place.number)) else places.size, gap)
  }

  @places = places
  @next_number += cards.size
}

// Any card that has just been saved with a deleted one's swings and lamp may be that one again.
fn pair_up(edit gap: Place, edit places: List<Place>, first_new: Size) {
  claim hanging(places) == hanging(old places) and gap.is_gap == old gap.is_gap

  for edit place in places {
    if place.number >= first_new and place.card.id().first == gap.card.drawing() {
      place.same_as.push(gap.number)
      gap.same_as.push(place.number)
    }
  }
}

// Whichever cards a tab deletes, and in whatever order it takes that back, the gallery is as it was
// once no deletion is left. Each step deletes one of the cards, or else takes its deletion back.
pub fn all_go_back(cards: List<Card>, steps: [Size]) -> Bool {
  require are_told_apart(cards) and steps.all(at => at < cards.size)

  claim result

  var gallery = Gallery { cards }, wall = Wall()
  var offered = List<Deletion?>.filled(cards.size, none)
  wall.follow(gallery)
  for at in steps {
    invariant wall.has_only(cards, gallery) and offered.size == cards.size
    invariant every i, place in wall.places {
      offered[i] == if place.is_gap { some(Deletion { number: i, card: cards[i] }) } else { none }
    }

    if offered[at] is not none {
      take_back_one(edit wall, edit gallery, cards, at)
      offered[at] = none
    } else {
      offered[at] = delete_one(edit wall, edit gallery, cards, at)
    }
  }

  offered.any(deletion => deletion is not none) or gallery.cards == cards
}

// The rest of this file only serves that proof.
fn are_told_apart(cards: [Card]) -> Bool {
  every at, card in cards { cards[..at].all(earlier => earlier.id() != card.id()) }
}

// It has a place for each of these cards and nothing else, and the gallery has those that hang.
spec fn Wall.has_only(self, cards: [Card], gallery: Gallery) -> Bool {
  @places.size == cards.size and hanging(@places) == gallery.cards and every at, place in @places {
    place.number == at
      and place.card == cards[at]
      and place.same_as.is_empty()
      and not place.has_lost_id
  }
}

// The cards on either side of a place are told from its own, and from each other, by their ids.
proof fn splits_at(places: [Place], at: Size) {
  require at < places.size and every i, place in places {
    not place.has_lost_id and every earlier in places[..i] { earlier.card.id() != place.card.id() }
  }

  spec (newer, older) = (places[..at], places[at + 1..])
  claim hanging(places) == hanging(newer) + hanging([places[at]]) + hanging(older)
  claim every card in hanging(newer) {
    card.id() != places[at].card.id() and every place in older { place.card.id() != card.id() }
  }

  claim every card in hanging(older) {
    card.id() != places[at].card.id()
      and any place in older { place.card.id() == card.id() and not place.has_lost_id }
  }
}

proof fn leaves_the_rest(newer: [Card], card: Card, older: [Card]) {
  require every other in newer { other.id() != card.id() }
  require every other in older { other.id() != card.id() }

  claim (newer + [card] + older).filter(other => other.id() != card.id()) == newer + older
}

fn delete_one(edit wall: Wall, edit gallery: Gallery, cards: [Card], at: Size) -> Deletion? {
  proved require are_told_apart(cards) and wall.has_only(cards, gallery)
  proved require at < cards.size and not wall.places[at].is_gap

  claim wall.has_only(cards, gallery) and result == Deletion { number: at, card: cards[at] }
  claim every i, place in wall.places { place.is_gap == (i == at or (old wall).places[i].is_gap) }

  spec before = wall.places
  spec (newer, older) = (hanging(before[..at]), hanging(before[at + 1..]))
  proof splits_at(before, at)
  proof leaves_the_rest(newer, cards[at], older)
  prove every place in before {
    if place.is_gap { not gallery.has(place.card.id()) }
  }

  prove gallery.cards == newer + [cards[at]] + older
  deletion = wall.take_down(cards[at], gallery)
  prove wall.places == before[..at] + [Place { ..before[at], is_gap: true }] + before[at + 1..]
  gallery.remove(cards[at].id())
  prove gallery.cards == newer + older
  deletion
}

fn take_back_one(edit wall: Wall, edit gallery: Gallery, cards: [Card], at: Size) {
  proved require are_told_apart(cards) and wall.has_only(cards, gallery)
  proved require at < cards.size and wall.places[at].is_gap

  claim wall.has_only(cards, gallery)
  claim every i, place in wall.places { place.is_gap == (i != at and (old wall).places[i].is_gap) }

  spec before = wall.places
  spec (newer, older) = (hanging(before[..at]), hanging(before[at + 1..]))
  proof splits_at(before, at)
  prove every place in before {
    if place.is_gap { not gallery.has(place.card.id()) }
  }

  prove gallery.cards == newer + older
  taken = wall.take_back(Deletion { number: at, card: cards[at] }, gallery, gallery)
  prove taken is not none
  back = taken else return
  prove wall.places == before[..at] + [Place { ..before[at], is_gap: false }] + before[at + 1..]
  prove back.card == cards[at]
  prove every id: Id {
    back.older.has(id)
      == any place in before[at + 1..] { place.card.id() == id and not place.has_lost_id }
  }

  prove every card in newer { not back.older.has(card.id()) }
  prove every card in older { back.older.has(card.id()) }
  prove every i, other in gallery.cards { back.older.has(other.id()) == (i >= newer.size) }
  prove gallery.cards[..newer.size] == newer and gallery.cards[newer.size..] == older
  prove not gallery.has(back.card.id())
  gallery.put_back(back.card, back.older)
  prove gallery.cards == newer + [cards[at]] + older
}
