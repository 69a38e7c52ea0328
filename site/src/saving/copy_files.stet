// Saves a copy of the scrapbook as a file, and loads one.
import ../rules/scrapbook { Scrapbook, could_start_copy, read_copy, write_copy }
import ./keepsakes
import ./slots

pub fn save_copy() {
  // It stores nothing, and never makes a move or starts a party.
  claim never uses Storage.set
  claim never uses slots.write_evening

  keepsakes.catch_up()
  if keepsakes.scrapbook.is_empty() { return }
  Files.download(
    Files.from_bytes("bear-scrapbook.json", "application/json", write_copy(keepsakes.scrapbook))
  )
}

// Returns what the file held, or none if it isn't a copy.
pub fn load_copy(file: File) -> Scrapbook? {
  // It never makes a move or starts a party.
  claim never uses slots.write_evening

  // A video that's chosen by mistake may not fit in memory, so its start is looked at first.
  if not could_start_copy(try await Files.read_bytes(Files.slice(file, 0, 16))) { return none }
  loaded = try read_copy(try await Files.read_text(file))
  keepsakes.add_copy(loaded)
  loaded
}
