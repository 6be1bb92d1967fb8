// What's offered beside a finished picture.
import icons { Icon }
import ./archive
import ./commands
import ./hand
import ./naming { Name }
import ./puzzle { Level }
import ./studio

pub view Farewell() {
  live recipe = studio.recipe
  live next = @recipe.figure.next(archive.gallery)
  var is_due = false

  // A finger's click comes after the tap that wins, and would press a button that was there by
  // then.
  task wait_for_kiln {
    await sleep(1.5s)
    @is_due = true
  }

  if not @is_due { return }
  <section class="farewell" aria-label="Finished">
    <p class="eyebrow">"Fresh from the kiln"</p>
    <h2><Name figure={@recipe.figure}/></h2>
    <button class="primary" on.click={hand.turn_to(@next, @recipe.level)}>
      <span>"Next: "<Name figure={@next}/></span><Icon name={icons.arrow_right}/>
    </button>
    <div class="others">
      if Level.all.get(Int(@recipe.level) + 1) is some(harder) {
        <button on.click={hand.turn_to(@recipe.figure, harder)}>"Try it as a {harder.name}"</button>
      }
      <button on.click={commands.run(:match_score)}>"Match your score"</button>
      <button on.click={commands.run(:scramble_again)}>"Scramble again"</button>
    </div>
  </section>
}
