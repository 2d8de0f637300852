import widgets/toasts
import widgets/tooltips
import ./game
import ./views/packing { Packing }
import ./views/prompt { Prompt }
import ./views/results { Results }
import ./views/stage { Stage }

view Page() {
  <main class="light">
    <header><h1>"What the Beagle Learned"</h1></header>
    <section class="warehouse" aria-label="The warehouse">
      <Stage/>
      if game.current.phase == :planning {
        <Packing layout={game.current.layout}/>
      } else {
        <Results search={game.current.search}/>
      }
      <Prompt course={game.current}/>
    </section>
    <toasts.ToastList/>
    <tooltips.Tooltips/>
  </main>
}
