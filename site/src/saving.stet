// What the page keeps in the browser: the progress, the tries and the gallery.
//
// A slot whose save has failed holds on to that value, and stops following other tabs. So each key
// has two slots. Its reader is never set, and so always has what's really stored, and every save
// goes through its writer. The keys are written out so that `stet check` can guard them.
//
// A reader passes over any part that it can't read. Text that a writer can't read at all is copied
// to KEY.unread by its next save.
import json { Json }
import storage
import widgets/toasts
import ./collection
import ./rules/gallery { Gallery }
import ./rules/progress { Progress }
import ./rules/tries { Stored }

// This writer refuses the whole text for one bad record. That may have cost the player a solved
// puzzle, so it's reported, and the text is kept.
live progress_reader = storage.slot("progress", Progress {}, from_text: progress.from_text)
live progress_writer = storage.slot("progress", Progress {})

pub live progress = slot_pair(
  @progress_reader,
  @progress_writer,
  is_damaged: @progress_writer.is_unreadable,
  notice: "The record of the puzzles that you've solved couldn't be read.",
)

// A bad try is dropped without a word.
live tries_reader = storage.slot("tries", Stored { tries: [] }, from_text: tries.from_text)
live tries_writer = storage.slot("tries", Stored { tries: [] }, from_text: tries.from_text)

pub live tries = slot_pair(
  @tries_reader,
  @tries_writer,
  is_damaged: @tries_reader.is_unreadable,
  notice: "The tries that this browser had saved couldn't be read.",
)

// A bad drawing is stored again as it was written, by `to_text`. Only the gallery has to hear of
// each save by another tab, since its backlog could otherwise undo a later one.
live gallery_reader = storage.slot(
  "gallery",
  Gallery {},
  from_text: gallery.from_text,
  on.outside_change: collection.drop_done(),
)

live gallery_writer =
  storage.slot("gallery", Gallery {}, from_text: gallery.from_text, to_text: gallery.to_text)

pub live gallery = slot_pair(
  @gallery_reader,
  @gallery_writer,
  is_damaged: @gallery_reader.is_unreadable,
  notice: "The drawings that this browser had saved couldn't be read.",
)

pub helper slot_pair<T: Json + Copy + Owned>(
  reader: storage.slot<T>,
  writer: storage.slot<T>,
  is_damaged: Bool,
  notice: Str,
) {
  pub live stored = reader.value
  pub live has_failed = writer.has_failed

  // The value that couldn't be stored, for as long as `has_failed`. Otherwise it's what the writer
  // last read.
  pub live held = writer.value

  // Takes in what a frozen tab has missed.
  pub fn read_again() { reader.read_again() }

  // `make_value` sees all that other tabs have stored. Afterwards, `stored` and `has_failed` say
  // how the save went.
  pub fn save(make_value: fn() -> T) {
    reader.read_again()
    writer.set(make_value())
    reader.read_again()
  }

  task report_damage {
    run while is_damaged

    toasts.show(notice, kind: :warning)
  }
}
