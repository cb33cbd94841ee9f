import ./stage { Stage }

view Page() {
  <main>
    <header><h1>"One Pebble, One Avalanche"</h1></header>
    <Stage/>
  </main>
}
