// The evening and the scrapbook as the browser stores them, for every tab.
//
// A slot stops hearing other tabs once a save has failed, so each key has one slot that's only read
// and another that only writes. The keys are written out, so that `stet check` can compare what
// they hold with the record in saved/.
import json { Json }
import storage
import ../rules/saves { Saved, read_save }
import ../rules/scrapbook { Scrapbook }
import ./stored_evening

pub live evening = storage.slot(
  "party",
  Saved.of(1, []),
  from_text: read_save,
  on.outside_change: stored_evening.follow(),
)

live evening_writer =
  storage.slot("party", Saved.of(1, []), from_text: read_save, shows_notice: false)

// This has its own key and no version, so nothing that happens to the evening's save can touch it.
pub live scrapbook = storage.slot("scrapbook", Scrapbook())
live scrapbook_writer = storage.slot("scrapbook", Scrapbook(), shows_notice: false)

pub fn write_evening(saved: Saved) -> Bool { write(saved, @evening_writer, @evening) }

pub fn write_scrapbook(scrapbook: Scrapbook) -> Bool {
  write(scrapbook, @scrapbook_writer, @scrapbook)
}

// Returns whether the value was stored.
fn write<T: Json + Copy + Owned>(
  value: T,
  writer: storage.slot<T>,
  reader: storage.slot<T>,
) -> Bool {
  writer.set(value)
  if writer.has_failed { return false }
  reader.read_again()
  true
}
