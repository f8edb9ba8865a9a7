import ./map { CityMap }
import ./signs { Signs }
import ./viewport

view Page() {
  <main class="game light">
    <aside class="desk"><h1>"The Longest Street"</h1></aside>
    <CityMap on.tap={if viewport.house_under(value) is some(house) { viewport.dive_toward(house) }}>
      <Signs/>
    </CityMap>
  </main>
}
