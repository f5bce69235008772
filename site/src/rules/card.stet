// A drawing as the gallery keeps it. Two cards can look alike, so each is known by its id.
import json { Json }
import ./bench { Swing }
import ./drawing { Drawing, has_sand_for }
import ./lamp { Lamp }

// The drawing as it was first saved, and a number to tell apart those that were saved alike. So
// two tabs that save the same drawing give it the same id.
pub data Id { first: Drawing, serial: Size = 0 }

// A card is stored just as its drawing is, unless it needs an origin to give its id.
pub type Card { pub readonly swings: List<Swing>, pub readonly lamp: Lamp, origin: Origin? = none }
  where has_sand_for(swings)

pub Card is Json

data Origin { lamp: Lamp, serial: Size }

pub fn Card.new(id: Id, lamp: Lamp) -> Card {
  claim result.id() == id and result.lamp == lamp and result.swings == id.first.swings

  origin = Origin { lamp: id.first.lamp, serial: id.serial }
  is_implied = origin == Origin { lamp, serial: 0 }
  Card { swings: id.first.swings, lamp, origin: if is_implied { none } else { origin } }
}

pub fn Card.id(self) -> Id {
  origin = @origin else Origin { lamp: @lamp, serial: 0 }
  Id { first: Drawing { swings: @swings, lamp: origin.lamp }, serial: origin.serial }
}

pub fn Card.drawing(self) -> Drawing { Drawing { swings: @swings, lamp: @lamp } }

// Whatever lamp a card is given, pouring it lays every grain where it lay before.
pub fn keeps_its_sand(card: Card, lamp: Lamp) -> Bool {
  claim result

  var before = card.drawing().lined_up(), after = Card(card.id(), lamp).drawing().lined_up()
  before.finish()
  after.finish()
  proof bench.swings_decide_the_sand(before, after)
  before.sand == after.sand
}

pub fn free_id(first: Drawing, is_taken: fn(Id) -> Bool, from: Size = 0) -> Id {
  var id = Id { first, serial: from }
  while is_taken(id) { id.serial += 1 }
  id
}

// Stored cards can share an id, since an older version of the page drops their origins.
pub fn told_apart(take cards: List<Card>) -> List<Card> {
  claim result.size == cards.size
  claim every at, card in result { card.drawing() == cards[at].drawing() }
  claim every at, card in result {
    every earlier in result[..at] { earlier.id() != card.id() }
  }

  var distinct = List<Card>(), taken = Set<Id>()
  for card in take cards {
    invariant every kept in distinct { taken.has(kept.id()) }
    invariant every at, kept in distinct {
      every earlier in distinct[..at] { earlier.id() != kept.id() }
    }

    var id = card.id()

    // Counting from its place keeps this quick, however many are alike.
    if taken.has(id) {
      id = free_id(card.drawing(), other => taken.has(other), from: distinct.size)
    }

    distinct.push(Card(id, card.lamp))
    taken.add(id)
  }

  distinct
}
