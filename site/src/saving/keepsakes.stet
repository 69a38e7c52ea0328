// Keeps the scrapbook in the browser, and shares it between tabs.
import page
import storage
import ../rules/party { Party }
import ../rules/scrapbook { Scrapbook, read_copy, write_copy }
import ./slots
import ./warning

// The entries and friends that this tab hasn't been able to store.
var unsaved = Scrapbook()

// An ending that's entered again replaces the damage, so this has to outlast a reload by itself.
live damage_notice = storage.slot("loss", false, area: :session, shows_notice: false)

// Whether the player is being told that the scrapbook couldn't be read.
pub live has_damage_notice = @damage_notice.value

pub live scrapbook: Scrapbook = if @unsaved.is_empty() {
  slots.scrapbook.value
} else {
  merged(slots.scrapbook.value, @unsaved)
}

fn merged(take scrapbook: Scrapbook, other: Scrapbook) -> Scrapbook {
  scrapbook.merge(other)
  scrapbook
}

// This has to come before anything is stored.
pub fn check_for_damage() {
  if slots.scrapbook.is_unreadable { @damage_notice.set(true) }
}

pub fn end_damage_notice() {
  if @has_damage_notice { @damage_notice.set(false) }
}

// A tab that was frozen may have missed an ending in another.
pub fn catch_up() { slots.scrapbook.read_again() }

pub fn enter(ended: Party) {
  @unsaved.enter(ended)
  if store_unsaved() { back_up() }
}

pub fn add_copy(loaded: Scrapbook) {
  end_damage_notice()
  @unsaved.merge(loaded)
  if not store_unsaved() { return }

  // Storing works again. Any moves that weren't saved go with the next one.
  warning.withdraw(:evening)
  back_up()
}

// Adds what this tab holds to what's stored, and returns whether that worked.
fn store_unsaved() -> Bool {
  catch_up()
  is_up_to_date = @scrapbook == slots.scrapbook.value and not slots.scrapbook.is_unreadable
  if not is_up_to_date and not slots.write_scrapbook(@scrapbook) {
    warning.raise(:scrapbook)
    return false
  }

  warning.withdraw(:scrapbook)
  @unsaved = Scrapbook()
  true
}

// A killed browser can lose a minute of a slot's saves, but keeps a file. So the scrapbook is also
// stored as a file, which has a new name each time. That name is noted beside the slot, under the
// same key as the file, and a kill that undoes a save undoes its note too.
const backup_key = "backup"

action back_up() {
  queue if running

  if not (await take_in_backup() and await write_backup()) { warning.raise(:scrapbook) }
}

pub action recover_from_kill() {
  skip if running

  _ = await take_in_backup()
}

// Takes in the backup if the slot is behind it. Returns whether it's now safe to replace.
fn take_in_backup() -> Bool {
  file = match await Storage.get_file(backup_key) {
    :found(file) => file
    :missing => return true
    :failed(_) => return false
  }

  if Storage.get(:local, backup_key) == Files.name(file) { return true }
  bytes = await Files.read_bytes(file) else return false
  @unsaved.merge(read_copy(bytes) else return true)
  if not store_unsaved() { return false }
  note_backup(file)
  true
}

fn write_backup() -> Bool {
  catch_up()
  file = Files.from_bytes(page.uuid(), "application/json", write_copy(slots.scrapbook.value))
  if not await Storage.set_file(backup_key, file) { return false }
  note_backup(file)
  true
}

// If there's no room for the note, the backup is just taken in again.
fn note_backup(file: File) { _ = Storage.set(:local, backup_key, Files.name(file)) }
