// The whole of the bear's life story, and who has learned each line of it.
import ../game
import ../rules/guests { Guest }
import ../rules/story { Fact, Topic, facts_about, in_full }
import ../rules/wording { names }

pub view LifeStory() {
  <p class="aside">"All of this is true, and it’s all that you have to work with."</p>
  for topic in Topic.all {
    <h3>{topic.title} " " <small>"({topic.label})"</small></h3>
    <ul class="story">
      for fact in facts_about(topic) { <Line fact={fact}/> }
    </ul>
  }
}

view Line(fact: Fact) {
  live aware = Guest.all.filter(guest => game.party.mind(guest).knows(fact))

  <li>
    {in_full(fact)}
    if not @aware.is_empty() { " " <mark>"Known to {names(@aware)}"</mark> }
  </li>
}
