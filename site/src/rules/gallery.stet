// The drawings that someone has saved, with the newest first.
import json { Json }
import ./drawing { Drawing }

pub data Gallery { drawings: List<Drawing> = [] }
pub Gallery is Json

pub fn Gallery.keep(edit self, drawing: Drawing) {
  claim @drawings.has(drawing)

  // Saving one drawing never loses another, and saving it twice doesn't hang it twice.
  claim every other in old @drawings { @drawings.has(other) }
  claim if (old @drawings).has(drawing) { identical(self, old self) }
  claim if not (old @drawings).has(drawing) { @drawings == [drawing] + old @drawings }

  if not @drawings.has(drawing) { @drawings.insert(0, drawing) }
}

pub fn Gallery.remove(edit self, drawing: Drawing) {
  claim not @drawings.has(drawing)
  claim every other in old @drawings { other == drawing or @drawings.has(other) }
  claim @drawings == (old @drawings).filter(other => other != drawing)

  @drawings.retain(other => other != drawing)
}

// Takes back the deletion of a drawing that had this many older ones.
pub fn Gallery.put_back(edit self, drawing: Drawing, older: Size) {
  claim @drawings.has(drawing)
  claim every other in old @drawings { @drawings.has(other) }
  claim if (old @drawings).has(drawing) { identical(self, old self) }

  // Older ones may have been deleted since.
  if not @drawings.has(drawing) { @drawings.insert(max(@drawings.size - older, 0), drawing) }
}

// Putting a drawing back leaves the gallery as if it had never been deleted, even if others have
// been saved since.
pub fn is_put_back(newer: [Drawing], drawing: Drawing, older: [Drawing]) -> Bool {
  require not newer.has(drawing) and not older.has(drawing)

  claim result

  var gallery = Gallery { drawings: newer + older }
  gallery.put_back(drawing, older.size)
  gallery.drawings == newer + [drawing] + older
}
