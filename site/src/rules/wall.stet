// A tab's cards together with the gaps that its deletions have left, so that those can be taken
// back in any order. This is one part of a TabGallery (tab_gallery.stet).
import ./card { Card, Id, free_id }
import ./drawing { Drawing }
import ./gallery { Gallery }

part wall_proof

// A deleted card's id can go to another, so a place is known by its number.
data Place {
  number: Size,
  card: Card,
  is_gap: Bool = false,

  // Whether another card has taken this gap's id, as one does if it's saved with the swings and the
  // lamp that this one first had. The id then says nothing about this place, and its card needs a
  // new one to come back.
  has_lost_id: Bool = false,

  // Two places may be one drawing that was deleted and saved again, if each has the other here.
  same_as: List<Size> = [],
}

// The places are in the gallery's order.
pub type Wall { places: List<Place>, next_number: Size }

pub type Deletion { number: Size, card: Card }

// A card that's to go back, and the ids that belong behind it, whether or not they're deleted too.
pub data Return { card: Card, older: Set<Id> }

pub fn Wall.new() -> Wall { Wall { places: [], next_number: 0 } }

// Leaves a gap for a card that's about to be deleted.
pub fn Wall.take_down(edit self, card: Card, shown: Gallery) -> Deletion? {
  @follow(shown)
  at = try @places.find_where(place => not place.is_gap and place.card == card)
  @places[at].is_gap = true
  Deletion { number: @places[at].number, card }
}

// Call this once a deletion can no longer be taken back.
pub fn Wall.close(edit self, deletion: Deletion) {
  @places.retain(place => place.number != deletion.number)
}

// It gives none if the drawing is there already, having been saved again.
pub fn Wall.take_back(edit self, deletion: Deletion, shown: Gallery, stored: Gallery) -> Return? {
  claim if result is some(back) {
    back.card.drawing() == deletion.card.drawing() and not shown.has(back.card.id())
  } else {
    shown.shows(deletion.card.drawing())
  }

  @follow(shown)
  at = @places.find_where(place => place.is_left_by(deletion))
    else panic("a deletion is taken back only once")
  (gap, drawing) = (@places[at], deletion.card.drawing())
  if @places.find_where(it => it.shows(drawing) and it.is_same_as(gap)) is some(other) {
    // It can't also stand for a look-alike that hung beside this one.
    @places[other].same_as.retain(number => gap.same_as.has(number))
    @places.remove(at)
    return none
  }

  card = if gap.has_lost_id {
    Card(free_id(drawing, id => shown.has(id) or stored.has(id)), drawing.lamp)
  } else {
    gap.card
  }

  // From now on it's a different card from any that it hangs beside.
  same_as = gap.same_as.filter(number => @places.any(it => it.number == number and it.is_gap))
  @places[at] = Place { number: gap.number, card, same_as }
  Return { card: @places[at].card, older: ids_of(@places[at + 1..]) }
}

fn ids_of(places: [Place]) -> Set<Id> {
  claim every id: Id {
    result.has(id) == any place in places { place.card.id() == id and not place.has_lost_id }
  }

  Set.of(places.filter(place => not place.has_lost_id).map(place => place.card.id()))
}

fn Place.is_left_by(self, deletion: Deletion) -> Bool {
  @is_gap and @number == deletion.number and @card == deletion.card
}

fn Place.shows(self, drawing: Drawing) -> Bool { not @is_gap and @card.drawing() == drawing }

fn Place.is_same_as(self, other: Place) -> Bool {
  @same_as.has(other.number) and other.same_as.has(@number)
}

fn hanging(places: [Place]) -> List<Card> {
  places.filter(place => not place.is_gap).map(place => place.card)
}

// Takes in what has been saved, relit or deleted meanwhile, in any tab.
fn Wall.follow(edit self, shown: Gallery) {
  claim hanging(@places) == shown.cards
  claim if hanging(old @places) == shown.cards
      and every place in old @places { not (place.is_gap and shown.has(place.card.id())) } {
    @places == old @places
  }

  if hanging(@places) != shown.cards { @rehang(shown.cards) }
  for edit place in @places {
    if place.is_gap and shown.has(place.card.id()) { place.has_lost_id = true }
  }
}

// Makes these the cards that hang, and keeps every gap.
fn Wall.rehang(edit self, cards: [Card]) {
  claim hanging(@places) == cards
  claim if (old @places).is_empty() {
    @places.size == cards.size and every at, place in @places {
      place == Place { number: old @next_number + at, card: cards[at] }
    }
  }

  var places = numbered(cards, @places, first_new: @next_number)
  for edit was in @places {
    invariant hanging(places) == cards

    if was.is_gap { pair_up(edit was, edit places, first_new: @next_number) }
  }

  @places = with_gaps(places, @places)
  @next_number += cards.size
}

// A place for each card. One that was hanging before keeps its number, and any other gets a new
// one.
fn numbered(cards: [Card], before: [Place], first_new: Size) -> List<Place> {
  known = Map.of(before.filter(place => not place.is_gap), place => (place.card.id(), place))
  var places = List<Place>()
  for at, card in cards {
    invariant hanging(places) == cards[..at]

    was = known.get(card.id()) else Place { number: first_new + at, card }
    places.push(Place { number: was.number, card, same_as: was.same_as })
  }

  places
}

// Any card that has just been saved with a deleted one's swings and lamp may be that one again.
fn pair_up(edit gap: Place, edit places: List<Place>, first_new: Size) {
  claim hanging(places) == hanging(old places) and gap.is_gap == old gap.is_gap

  for edit place in places {
    if place.number >= first_new and place.card.id().first == gap.card.drawing() {
      place.same_as.push(gap.number)
      gap.same_as.push(place.number)
    }
  }
}

// Each gap that there was before goes just ahead of the first place that was older than it.
fn with_gaps(take places: List<Place>, before: [Place]) -> List<Place> {
  claim hanging(result) == hanging(old places)

  for at, gap in reverse before {
    invariant hanging(places) == hanging(old places)

    if not gap.is_gap { continue }
    older = Set.of(before[at + 1..].map(place => place.number))
    places.insert(places.find_where(place => older.has(place.number)) else places.size, gap)
  }

  places
}
