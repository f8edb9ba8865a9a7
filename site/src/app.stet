import ./map { CityMap }
import ./stroll

view Page() {
  <main class="game light">
    <aside class="desk">
      <h1>"The Longest Street"</h1>
      <stroll.Panel/>
    </aside>
    <CityMap on.tap={stroll.tap(value)}><stroll.Marks/></CityMap>
  </main>
}
