// What the panel says before the first move: who you are, and what you're here for.
import icons { Icon }
import ../art/bear { Bear }
import ../game
import ../rules/judging { score_to_beat }
import ./contest { Contest }

pub view Premise() {
  <div class="row">
    <svg class="portrait" viewBox="15 -6 100 100" width="64" aria-hidden="true"><Bear/></svg>
    <h2>"You are a bear."</h2>
  </div>
  <p class="narration">
    "You came in for the buffet. It turns out to be a costume party, and everyone loves your suit. They have questions, and you can’t lie."
  </p>
  <Contest/>
  <ul class="aims">
    <Aim icon={icons.award} title="Win Best Costume.">
      "Pick truths that sound like an actor’s. You need {score_to_beat(game.judges) + 1} from the three judges by midnight."
    </Aim>
    <Aim icon={icons.heart} title="Stay welcome.">
      "Watch the thought bubbles. If three guests are scared of a real bear at once, they’ll call the ranger."
    </Aim>
    <Aim icon={icons.fish} title="Have supper.">"There are three dishes. Mind who’s watching."</Aim>
    <Aim icon={icons.paw_print} title="Find one person who can bear the truth.">
      "When they start to suspect, most guests back away. One steps closer."
    </Aim>
  </ul>
}

view Aim(icon: icons.Drawing, title: Str, children: view()) {
  <li><Icon name={icon}/><p><b>{title}</b> " " children()</p></li>
}
