// The bar above the bench.
import icons { Icon }
import router
import widgets/menus
import ./commands { Command }
import ./cutter
import ./gallery
import ./how_to_play
import ./links
import ./naming { Name }
import ./replay
import ./studio

pub view Masthead() {
  var is_choosing = false
  var is_helping = false

  // A link may be pasted into a tab that's already open, and nothing should then hide its figure.
  task open_link {
    restart on router.fragment()

    if not links.open_from_address() { return }
    (@is_choosing, @is_helping) = (false, false)
    cutter.close()
  }

  <header>
    <h1><img src="/icon.svg" alt=""/><span>"Lean the Clay"</span></h1>
    <button id="chooser" aria-haspopup="dialog" on.click={@is_choosing = true}>
      <Icon name={icons.layout_grid}/>
      if cutter.is_open {
        <span>"Figures"</span>
      } else {
        <span>
          <Name figure={studio.recipe.figure}/>
          <span class="level">" · {studio.recipe.level.title}"</span>
        </span>
      }
    </button>
    <button id="help" class="ghost" aria-label="How to play" on.click={@is_helping = true}>
      <Icon name={icons.circle_question_mark}/><span>"How to play"</span>
    </button>
    <menus.Menu class="ghost icon" aria-label="More">
      view label() { <Icon name={icons.ellipsis}/> }
      <Item command={:start_over}><Icon name={icons.eraser}/></Item>
      <Item command={:scramble_again}><Icon name={icons.shuffle}/></Item>
      <Item command={:watch}><Icon name={icons.play}/></Item>
    </menus.Menu>
  </header>
  if @is_helping { <how_to_play.HowToPlay on.close={@is_helping = false}/> }
  if @is_choosing { <gallery.Gallery on.close={@is_choosing = false}/> }
}

view Item(command: Command, children: view()) {
  // The focus would go back to the menu's button, which keeps Up and Down for itself. A replay has
  // a button of its own to take it.
  fn pick() {
    commands.run(command)
    if not replay.is_on { Window.focus("board") }
  }

  <menus.MenuItem disabled={not commands.available.has(command)} on.click={pick()}>
    children()
    {command.label}
  </menus.MenuItem>
}
