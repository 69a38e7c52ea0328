// Whether the player is being told that something couldn't be saved. There's one warning, which
// stays for as long as it has a cause.
pub type Cause = evening | scrapbook

var causes = Set<Cause>()

pub live is_shown = not @causes.is_empty()

pub fn raise(cause: Cause) { @causes.add(cause) }

pub fn withdraw(cause: Cause) { _ = @causes.swap_remove(cause) }

pub fn dismiss() { @causes.clear() }
