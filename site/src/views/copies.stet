// The buttons that keep a copy of the scrapbook in a file, and bring one back.
import icons { Icon }
import uploads
import ../saving/copy_files { load_copy, save_copy }
import ../saving/keepsakes

type Report = loaded(entries: Int, friends: Int) | refused

var report: Report? = none

// This is outside the view, so that closing the drawer doesn't stop a slow file from loading.
action load(file: File) {
  queue if running

  @report = none
  @report = match await load_copy(file) {
    some(held) => :loaded(entries: held.entries.size, friends: held.friends.size)
    none => :refused
  }
}

pub view Copies() {
  task forget_last_visit { @report = none }

  <div class="row">
    <button disabled={keepsakes.scrapbook.is_empty()} on.click={save_copy()}>
      <Icon name={icons.download}/>"Save a copy"
    </button>
    <uploads.FileButton multiple={false} on.files={for file in value { load(file) }}>
      <Icon name={icons.upload}/>"Load a copy"
    </uploads.FileButton>
    <p id="copy-report" role="status" class.danger={@report == :refused}>
      match @report {
        some(
          :loaded(entries, friends)
        ) => "Loaded a copy with {entries.with_noun("entry", "entries")} and {friends.with_noun("friend", "friends")}."
        some(:refused) => "That isn't a copy of a scrapbook."
        none => {}
      }
    </p>
  </div>
}
