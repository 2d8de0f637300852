import ./views/stage { Stage }

view Page() {
  <main>
    <header><h1>"What the Beagle Learned"</h1></header>
    <section class="warehouse" aria-label="The warehouse">
      <Stage/>
    </section>
  </main>
}
