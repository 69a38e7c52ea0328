import widgets/shortcuts
import ../keys
import ./contest { Contest }

pub view Help() {
  <h3>"An evening"</h3>
  <p>
    "You have twelve moves. Each is an answer, an antic or a whisper. Walking up to someone costs nothing, so hear their question before you commit."
  </p>
  <h3>"Theories"</h3>
  <p>
    "Every guest weighs four: "
    <b class="actor">"an actor"</b> ", "
    <b class="neighbor">"an eccentric neighbor"</b> ", "
    <b class="hunch">"a hunch of their own"</b> " and " <b class="bear">"a real bear"</b>
    ". Each fact that they learn adds points to some of them, once and only once. A fact counts double toward Actor if it’s on their soft spot, and double toward Bear if they have a sharp eye for it."
  </p>
  <h3>"Who finds out"</h3>
  <p>
    "Everyone in the room hears an answer and sees an antic. After each move two guests change rooms, and they may pass on the juiciest thing that they first had from you. A rumor stays hearsay, even once you confirm it, since old news changes nothing. So a guest who first had a fact as a rumor never passes it on."
  </p>
  <p>"A whisper isn’t a secret. Only its listener hears it, but they may pass it on."</p>
  <h3>"The prize"</h3>
  <p>
    "A judge’s score is the share of their points that Actor and Bear have between them, rounded to a whole number out of 10. So a little Bear helps. But if Bear takes the lead, they see no costume, and give 0. The highest total wins, and everyone on it shares the prize. Each party has its own judges, and the other four guests are your rivals."
  </p>
  <Contest/>
  <h3>"Your welcome"</h3>
  <p>
    "A guest is scared while Bear is in the lead, and you can talk them round. If three are scared at once, the evening is over."
  </p>
  <h3>"A friend"</h3>
  <p>
    "Guests start to suspect when Bear has three quarters of the leader’s points. Most turn uneasy, but one turns curious. That one isn’t a judge, never gossips, and can’t be scared. Whisper the truth to them while they suspect."
  </p>
  <h3>"The scrapbook"</h3>
  <p>
    "It keeps your best finished evening at each party: the most aims, and then the highest total. It also keeps every friend from a finished evening, and can take you to any party."
  </p>
  <p>
    "It lives in this browser. "
    <b>"Save a copy"</b>
    " downloads it as a file, and "
    <b>"Load a copy"</b>
    " brings that back, here or on another device. Loading keeps the friends that you have, and only replaces an entry with a better one."
  </p>
  <h3>"Keys"</h3>
  <shortcuts.Sheet commands={keys.commands}/>
}
