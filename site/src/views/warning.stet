// Says that something couldn't be saved. A drawer draws its own, since it covers the page.
import ../game

pub view SaveWarning() {
  if not game.is_warning { return }
  <div class="save-warning" role="alert">
    "Your changes couldn't be saved on this device."
    <button class="link" on.click={game.dismiss_warning()}>"Dismiss"</button>
  </div>
}
