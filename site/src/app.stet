import ./views/map { RaceMap }

view Page() {
  <main class="paper light">
    <h1>"Seat Race Map"</h1>
    <RaceMap/>
  </main>
}
