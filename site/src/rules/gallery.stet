// The drawings that someone has saved, with the newest first.
import json { Json, RawJson }
import ./drawing { Drawing }

// What can't be read is kept as it was written, since a later version may understand it.
pub data Gallery { drawings: List<Drawing> = [], unreadable: List<RawJson> = [] }

// This is a stored gallery with nothing wrong in it. `to_text` and `from_text` take any other too.
pub Gallery is Json {
  is_saved = true
  skip unreadable
}

// In storage they're all in one list, and each is read by itself.
data Entries { drawings: List<RawJson> = [] }
Entries is Json

// Returns none if the text is too damaged to divide into drawings.
pub fn from_text(text: Str) -> Gallery? {
  if json.try_decode<Gallery>(text) is some(whole) { return whole }

  entries = try json.try_decode<Entries>(text)
  sort_out(entries.drawings)
}

fn sort_out(entries: [RawJson]) -> Gallery {
  claim result.drawings == entries.filter_map(drawing_in)
  claim result.unreadable == entries.filter(entry => drawing_in(entry) is none)

  var gallery = Gallery {}
  for entry in entries {
    if drawing_in(entry) is some(drawing) {
      gallery.drawings.push(drawing)
    } else {
      gallery.unreadable.push(entry)
    }
  }

  gallery
}

fn drawing_in(entry: RawJson) -> Drawing? { json.try_decode<Drawing>(entry.text()) }

pub fn to_text(gallery: Gallery) -> Text {
  readable = gallery.drawings.map(drawing => json.encode_raw(drawing))
  json.encode(Entries { drawings: readable + gallery.unreadable })
}

pub fn Gallery.keep(edit self, drawing: Drawing) {
  claim @drawings.has(drawing)

  // Saving one drawing never loses another, and saving it twice doesn't hang it twice.
  claim every other in old @drawings { @drawings.has(other) }
  claim if (old @drawings).has(drawing) { identical(self, old self) }
  claim if not (old @drawings).has(drawing) { @drawings == [drawing] + old @drawings }

  if not @drawings.has(drawing) { @drawings.insert(0, drawing) }
}

pub fn Gallery.remove(edit self, drawing: Drawing) {
  claim not @drawings.has(drawing)
  claim every other in old @drawings { other == drawing or @drawings.has(other) }
  claim @drawings == (old @drawings).filter(other => other != drawing)

  @drawings.retain(other => other != drawing)
}

// Takes back the deletion of a drawing that had this many older ones.
pub fn Gallery.put_back(edit self, drawing: Drawing, older: Size) {
  claim @drawings.has(drawing)
  claim every other in old @drawings { @drawings.has(other) }
  claim if (old @drawings).has(drawing) { identical(self, old self) }

  // Older ones may have been deleted since.
  if not @drawings.has(drawing) { @drawings.insert(max(@drawings.size - older, 0), drawing) }
}

// Putting a drawing back leaves the gallery as if it had never been deleted, even if others have
// been saved since.
pub fn is_put_back(newer: [Drawing], drawing: Drawing, older: [Drawing]) -> Bool {
  require not newer.has(drawing) and not older.has(drawing)

  claim result

  var gallery = Gallery { drawings: newer + older }
  gallery.put_back(drawing, older.size)
  gallery.drawings == newer + [drawing] + older
}
