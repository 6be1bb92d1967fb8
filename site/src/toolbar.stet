// The bar below the bench.
import icons { Icon }
import ./coach
import ./commands { Command }
import ./game { Game }
import ./hand
import ./naming
import ./replay
import ./shown_hint
import ./studio

live remark = current_remark()

fn current_remark() -> coach.Remark {
  if replay.scene is some(scene) { return coach.on_replay(scene.game) }
  if shown_hint.hint is some(hint) { return coach.on_hint(hint, shown_hint.shows_how, hand.held) }

  coach.remark(studio.game, studio.fits, hand.selected, hand.held)
}

pub view Toolbar() {
  <footer>
    <Allowance game={replay.scene?.game else hand.preview}/>
    <div class="coach" role="status">
      <p id="headline" class.crowded={studio.is_solved and naming.is_long(studio.recipe.figure)}>
        {@remark.headline}
      </p>
      <p id="detail">{@remark.detail}</p>
    </div>
    <div class="tools">
      if replay.is_on {
        <button class="primary back" autofocus on.click={replay.stop()}>"Back to my tiles"</button>
      } else {
        <Tools/>
      }
    </div>
  </footer>
}

view Tools() {
  <div role="group" aria-label="The selected tile">
    <Tool command={:turn_left} icon={icons.rotate_ccw}/>
    <Tool command={:turn_right} icon={icons.rotate_cw}/>
    <Tool command={:unlean} icon={icons.square_arrow_left} tip={"Take back this tile’s last push"}/>
  </div>
  <div role="group" aria-label="The game">
    <Tool command={:undo} icon={icons.undo_2}/>
    <Tool command={:redo} icon={icons.redo_2}/>
    <Tool command={:hint} icon={icons.lightbulb}/>
  </div>
}

view Tool(command: Command, icon: icons.Drawing, tip: Str? = none) {
  <button
    class="tool ghost"
    disabled={not commands.available.has(command)}
    data-tip={tip}
    on.click={commands.run(command)}
  >
    <Icon name={icon}/>
    <span>{command.label}</span>
  </button>
}

// Each push is a chip of clay, which leans over once it has been spent.
view Allowance(game: Game) {
  <div class="allowance" class.none-left={game.pushes_left() == 0}>
    <p id="pushes">
      <strong>"{game.pushes_left()}"</strong>
      " of {game.puzzle.allowance.with_noun("push", "pushes")} left"
    </p>
    <div class="chips" aria-hidden="true">
      for chip in 0..game.puzzle.allowance {
        <span class="push" class.spent={chip >= game.pushes_left()}></span>
      }
    </div>
  </div>
}
