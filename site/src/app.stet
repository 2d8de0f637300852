import widgets/toasts
import widgets/tooltips
import ./game
import ./views/packing { Packing }
import ./views/stage { Stage }

view Page() {
  <main class="light">
    <header><h1>"What the Beagle Learned"</h1></header>
    <section class="warehouse" aria-label="The warehouse">
      <Stage/>
      <Packing layout={game.current.layout}/>
    </section>
    <toasts.ToastList/>
    <tooltips.Tooltips/>
  </main>
}
