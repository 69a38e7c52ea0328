// Says that something couldn't be saved. A drawer draws its own, since it covers the page.
import ../saving/warning

pub view SaveWarning() {
  if not warning.is_shown { return }
  <div class="save-warning" role="alert">
    "Your changes couldn't be saved on this device."
    <button class="link" on.click={warning.dismiss()}>"Dismiss"</button>
  </div>
}
