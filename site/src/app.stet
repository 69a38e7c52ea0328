import ./rules/party { Party }
import ./views/house { House }

var party = Party(1)

view Page() {
  <div class="page light">
    <header><h1>"Best Costume Goes to Bear"</h1></header>
    <main><House party={@party}/></main>
  </div>
}
