// What opens on the screen. All of the game's scrolling is here, and each id that it goes by.
//
//   What opens            What's scrolled into view          What has the focus
//   a guest or a room     the panel's top, and its offer     its heading (autofocus)
//   a reaction            the panel's top                    its button (autofocus)
//   the lull              the panel's top                    its heading
//   stepping away         the guest's or the room's button   that button
//   an ending             its heading, and its picture       its heading (autofocus)
//   a new party           the top of the page                it isn't moved
//
// Where there are several scrolls, each gives way to the next if the window is too short for both.
// spotlight.css has the styles that they rely on.
import ./rules/guests { Guest }
import ./rules/house { Room }

// This is the house and the panel together, which begin under the header.
pub const play_area = "play-area"

// This is a guest's question or a room's first choice, or what's said when there are none left.
pub const offer = "offer"

pub const lull_heading = "lull-heading"
pub const ending_picture = "ending-picture"
pub const ending_heading = "ending-heading"
const panel_top = "panel-top"

pub fn guest_button(guest: Guest) -> HtmlName { "guest-{guest.name}" }

pub fn room_button(room: Room) -> HtmlName { "antic-{room.name}" }

// An invisible strip over the panel's first lines, which is scrolled to in place of the panel. The
// panel may be taller than the window, and in a wide one it scrolls by itself. Showing the strip
// brings both the page and the panel back to those lines.
pub view PanelTop() { <div id={panel_top}></div> }

pub fn show_offer() {
  Window.scroll_to(play_area)
  Window.scroll_into_view(offer)
  Window.scroll_into_view(panel_top)
}

// The focus goes to the button at the end, which takes a long reaction's top off the screen.
pub fn show_reaction() { Window.scroll_into_view(panel_top) }

// The lull is also what's left on stepping away, so its heading can't have autofocus.
pub fn show_lull() {
  Window.focus(lull_heading)
  Window.scroll_into_view(panel_top)
}

// The panel is about to be redrawn, so the focus goes back to the button that opened it.
pub fn return_to(button: Str) {
  Window.focus(button)
  Window.scroll_into_view(button)
}

pub fn show_ending() {
  Window.scroll_into_view(ending_picture)
  Window.scroll_into_view(ending_heading)
}

// A wide window's panel scrolls apart from the page.
pub fn show_new_party() {
  Window.scroll_into_view(panel_top)
  Window.scroll("html", 0, 0)
}
