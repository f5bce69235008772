// The drawings that someone has saved, with the newest first. tab_gallery.stet says how a tab
// changes them.
import json { Json, RawJson }
import ./card { Card, Id, free_id, told_apart }
import ./drawing { Drawing }
import ./lamp { Lamp }

// What can't be read is kept as it was written, since a later version may understand it.
pub data Gallery { cards: List<Card> = [], unreadable: List<RawJson> = [] }

// This is a stored gallery with nothing wrong in it. `to_text` and `from_text` take any other too.
pub Gallery is Json {
  is_saved = true
  cards as "drawings"
  skip unreadable
}

// In storage they're all in one list, and each is read by itself.
data Entries { drawings: List<RawJson> = [] }
Entries is Json

// Returns none if the text is too damaged to divide into drawings.
pub fn from_text(text: Str) -> Gallery? {
  found =
    json.try_decode<Gallery>(text) else sort_out((try json.try_decode<Entries>(text)).drawings)
  Gallery { ..found, cards: told_apart(found.cards) }
}

fn sort_out(entries: [RawJson]) -> Gallery {
  claim result.cards == entries.filter_map(card_in)
  claim result.unreadable == entries.filter(entry => card_in(entry) is none)

  var gallery = Gallery {}
  for entry in entries {
    if card_in(entry) is some(card) {
      gallery.cards.push(card)
    } else {
      gallery.unreadable.push(entry)
    }
  }

  gallery
}

fn card_in(entry: RawJson) -> Card? { json.try_decode<Card>(entry.text()) }

pub fn to_text(gallery: Gallery) -> Text {
  readable = gallery.cards.map(card => json.encode_raw(card))
  json.encode(Entries { drawings: readable + gallery.unreadable })
}

pub fn Gallery.has(self, id: Id) -> Bool { @cards.any(card => card.id() == id) }

pub fn Gallery.shows(self, drawing: Drawing) -> Bool {
  @cards.any(card => card.drawing() == drawing)
}

// Saving a drawing twice doesn't hang it twice, and saving a new one doesn't replace another.
pub fn Gallery.id_to_save(self, drawing: Drawing, avoided: [Id]) -> Id {
  claim if @shows(drawing) {
    any card in @cards { card.id() == result and card.drawing() == drawing }
  } else {
    not @has(result) and result.first == drawing
  }

  @cards.first_where(card => card.drawing() == drawing)?.id()
    else free_id(drawing, id => @has(id) or avoided.has(id))
}

// Saving one drawing never loses another.
pub fn Gallery.add(edit self, card: Card) {
  claim if (old self).has(card.id()) { identical(self, old self) }
  claim if not (old self).has(card.id()) { @cards == [card] + old @cards }

  if not @has(card.id()) { @cards.insert(0, card) }
}

pub fn Gallery.remove(edit self, id: Id) {
  claim @cards == (old @cards).filter(other => other.id() != id)

  @cards.retain(other => other.id() != id)
}

pub fn Gallery.relight(edit self, id: Id, lamp: Lamp) {
  claim @cards.size == (old @cards).size and @unreadable == old @unreadable
  claim every at, was in old @cards {
    now = @cards[at]
    if was.id() == id {
      now.id() == id and now.swings == was.swings and now.lamp == lamp
    } else {
      now == was
    }
  }

  for edit card in @cards {
    if card.id() == id { card = Card(id, lamp) }
  }
}

// Takes back a card's deletion. It goes just ahead of the first card that's older, or else last.
pub fn Gallery.put_back(edit self, card: Card, older: Set<Id>) {
  claim @has(card.id())
  claim every other in old @cards { @cards.has(other) }
  claim if (old self).has(card.id()) { identical(self, old self) }

  // It's as if it had never been deleted, even if others have been saved or deleted since.
  spec before = old @cards
  claim (old self).has(card.id()) or every at in 0..=before.size {
    if (every i, other in before { older.has(other.id()) == (i >= at) }) {
      @cards == before[..at] + [card] + before[at..]
    }
  }

  if @has(card.id()) { return }
  @cards.insert(@cards.find_where(other => older.has(other.id())) else @cards.size, card)
}
