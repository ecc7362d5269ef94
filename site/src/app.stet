import ./stage { Stage }

view Page() {
  <main>
    <h1>"Roots Across the Gorge"</h1>
    <Stage/>
  </main>
}
