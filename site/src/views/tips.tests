import test_tabs { css, open_tab }
import ../helpers { play_through }

with test_tabs

test "there are six different tips, and then the first comes round again" {
  tab = open_tab("/")
  var shown = List<Text>()
  for _ in 0..7 {
    play_through(tab, [:antic(:dance)])
    shown += tab.texts(css(".panel > .aside", showing: "Tip:"))
  }

  expect shown[0] == "Tip: Everyone in the room hears your answer, so talk where the judges are."
  expect shown.size == 7 and Set.of(shown[..6]).size == 6
  expect shown[6] == shown[0] and tab.is_visible("10:45 pm. The party shuffles.")
}
