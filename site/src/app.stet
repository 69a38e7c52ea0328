import ./art/bear { Bear, Pose }
import ./art/costumes { Figure }
import ./rules/guests { Guest }
import ./rules/mood { Mood }

view Page() {
  <main>
    <h1>"Best Costume Goes to Bear"</h1>
    for pose in Pose.all {
      <svg viewBox="0 0 130 190" width="220" role="img" aria-label="The bear, {pose.name}">
        <Bear pose={pose}/>
      </svg>
    }
    for i, guest in Guest.all key i {
      <svg
        viewBox="0 0 100 150"
        width="175"
        role="img"
        aria-label="{guest.called}, as {guest.costume}"
      >
        <Figure guest={guest} mood={Mood.all[i]}/>
      </svg>
    }
  </main>
}
