// The advice under each turn's gossip.
import ../rules/plan { Turn }

const tips: List<Text> = [
  "Everyone in the room hears your answer, so talk where the judges are.",
  "A fact only counts once for each guest. Watch for “old news” under an answer.",
  "Bear points raise a judge’s score too, right up until Bear takes the lead.",
  "Neighborly answers calm people down, but nobody gives a prize to a neighbor.",
  "A guest who’s uneasy isn’t the one. Look for someone curious.",
  "The buffet is safest when the guests nearby are sure that you’re an actor.",
]

// The first turn has the premise instead, so the tips begin with the second.
pub view Tip(turn: Turn) {
  <p class="aside"><b>"Tip:"</b> " {tips[(turn - 1) % tips.size]}"</p>
}
