// The keyboard shortcuts, and the drawers, two of which they open.
import widgets/shortcuts { Command, Listener }
import ./attention
import ./game
import ./rules/party { Move }

pub type Reading = life_story | scrapbook | help
pub type Shortcut = choose(Int) | step_away | read(Reading)

pub const commands: List<Command<Shortcut>> = [
  Command { id: :choose(0), label: "First choice", keys: "1" },
  Command { id: :choose(1), label: "Second choice", keys: "2" },
  Command { id: :choose(2), label: "Third choice", keys: "3" },
  Command { id: :step_away, label: "Step away", keys: "escape" },
  Command { id: :read(:life_story), label: "Life story", keys: "l" },
  Command { id: :read(:help), label: "How to play", keys: "?" },
]

pub var reading: Reading? = none
var listener = Listener()

pub fn open(choice: Reading) { @reading = choice }

pub fn close() { @reading = none }

pub fn press(key: KeyEvent) {
  shortcut = @listener.press(key, commands) else return
  match shortcut {
    :choose(position) => if choice_at(position) is some(move) { game.play(move) }
    :step_away => attention.step_away()
    :read(choice) => open(choice)
  }
}

fn choice_at(position: Int) -> Move? {
  match try attention.target {
    :guest(guest) => :answer(guest, position)
    :room(room) => :antic(try game.party.antics_in(room).get(position))
  }
}
