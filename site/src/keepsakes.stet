// Keeps the scrapbook in the browser, and shares it between tabs.
import storage
import ./rules/party { Party }
import ./rules/scrapbook { Scrapbook }

// This has its own key and no version, so nothing that happens to the evening's save can touch it.
live stored = storage.slot("scrapbook", Scrapbook())

// A slot stops hearing other tabs once a save has failed, so the one that's read never writes.
live writer = storage.slot("scrapbook", Scrapbook(), shows_notice: false)

// The entries and friends that this tab hasn't been able to store.
var unsaved = Scrapbook()

pub var is_warning = false

pub live scrapbook: Scrapbook = merged(@stored.value, @unsaved)

fn merged(take scrapbook: Scrapbook, other: Scrapbook) -> Scrapbook {
  scrapbook.merge(other)
  scrapbook
}

// A tab that was frozen may have missed an ending in another.
pub fn catch_up() { @stored.read_again() }

pub fn enter(ended: Party) {
  @unsaved.enter(ended)
  store()
}

pub fn merge(loaded: Scrapbook) {
  @unsaved.merge(loaded)
  store()
}

fn store() {
  catch_up()
  @is_warning = false
  if @scrapbook != @stored.value or @stored.is_unreadable {
    @writer.set(@scrapbook)
    @is_warning = @writer.has_failed
    if @writer.has_failed { return }
    catch_up()
  }

  @unsaved = Scrapbook()
}

pub fn dismiss_warning() { @is_warning = false }
