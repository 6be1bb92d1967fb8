// The shelf of figures, where finished pictures are shown and the next one is chosen.
import icons { Icon }
import widgets/dialog
import widgets/menus
import widgets/toasts
import ./archive
import ./collection
import ./cutter
import ./design { Design }
import ./drawing
import ./figures { Figure }
import ./hand
import ./links { Copier }
import ./naming { Name }
import ./notebook { Work }
import ./picture
import ./puzzle { Level }
import ./studio

table summary(level: Level) -> Str {
  :apprentice => "The seams are drawn in. One push a tile, and three to spare."
  :potter     => "Only the outline. One push a tile, and two to spare."
  :master     => "Only the outline. Up to two pushes a tile, and none to spare."
}

pub view Gallery(on.close) {
  // A picture has to be dealt again to be drawn, so a long gallery gets one more at each frame.
  var pictures_due = 12

  task draw_pictures {
    run while @pictures_due < archive.gallery.size

    loop {
      _ = await Window.next_frame()
      @pictures_due += 1
    }
  }

  <dialog.Dialog class="gallery" aria-label="Figures" on.close={on.close()}>
    <header>
      <h2>"Choose a figure"</h2>
      <button class="ghost icon" aria-label="Close" on.click={on.close()}>
        <Icon name={icons.x}/>
      </button>
    </header>
    <div class="levels">
      <div class="segmented" role="group" aria-label="Level">
        for level in Level.all {
          <button
            aria-pressed={level == studio.recipe.level}
            on.click={hand.turn_to(studio.recipe.figure, level)}
          >
            {level.title}
          </button>
        }
      </div>
      <p id="level-summary">{summary(studio.recipe.level)}</p>
      <button
        class="cut"
        on.click={
          on.close()
          cutter.open()
        }
      >
        <Icon name={icons.scissors}/>"Cut a figure"
      </button>
    </div>
    <div class="figures" tabindex="-1">
      for place, figure in archive.gallery key figure.id() {
        <div class="nook">
          <Card
            figure={figure}
            shows_picture={place < @pictures_due}
            on.choose={
              hand.turn_to(figure, studio.recipe.level)
              cutter.close()
              on.close()
            }
          />
          <Options figure={figure} on.leave={on.close()}/>
        </div>
      }
    </div>
  </dialog.Dialog>
}

view Options(figure: Figure, on.leave) {
  var uncopied: Text? = none

  action cut_copy() {
    skip if running

    if cutter.has_unfinished_cut() {
      question = "Replace your unfinished cut?"
      if not await dialog.confirm(question, accept: "Replace", is_destructive: true) { return }
    }

    cutter.open_with_copy(figure)
    await on.leave()
  }

  action delete(design: Design) {
    skip if running

    (question, detail) = ("Delete “{design.name}”?", "Your work on it and its pictures go too.")
    if await dialog.confirm(question, detail: detail, accept: "Delete", is_destructive: true) {
      collection.delete(design)
    }
  }

  action copy_link(design: Design) {
    skip if running

    address = links.address_of(design)
    if await Copier.copy_text(address) is :copied {
      toasts.show("The link is copied.", kind: :success)
    } else {
      @uncopied = address
    }
  }

  <menus.Menu class="ghost icon options" aria-label="More for {figure.title()}">
    view label() { <Icon name={icons.ellipsis}/> }
    <menus.MenuItem on.click={cut_copy()}><Icon name={icons.scissors}/>"Cut a copy"</menus.MenuItem>
    if figure is :kept(design) {
      <menus.MenuItem on.click={copy_link(design)}>
        <Icon name={icons.link}/>"Copy link"
      </menus.MenuItem>
      <menus.MenuItem on.click={delete(design)}><Icon name={icons.trash}/>"Delete"</menus.MenuItem>
    }
  </menus.Menu>
  if @uncopied is some(address) {
    <dialog.Dialog class="uncopied" aria-label="Link" on.close={@uncopied = none}>
      <label>
        "This browser wouldn’t copy the link, so here it is."
        <textarea readonly autofocus value={address}></textarea>
      </label>
      <button on.click={@uncopied = none}>"Done"</button>
    </dialog.Dialog>
  }
}

view Card(figure: Figure, shows_picture: Bool, on.choose) {
  live notes = studio.notebooks.notes_on(figure)
  live best = if shows_picture { @notes.best(figure) } else { none }
  live passed = Level.all.filter(level => @notes.has_finished(figure, level))
  live is_current = figure == studio.recipe.figure
  live record = if @passed.is_empty() {
    ""
  } else {
    ", finished as {@passed.map(level => level.name).join(" and ")}"
  }

  <button
    id="figure-{figure.id()}"
    class="plain figure"
    aria-label="{figure.title()}{@record}"
    aria-current={if @is_current { "true" }}
    autofocus={@is_current}
    on.click={on.choose()}
  >
    <svg viewBox="-1.8 -2.8 17.6 17.6" aria-hidden="true">
      if @best is some(work) {
        <picture.Picture game={work.resume(:wide)}/>
      } else {
        <path class="blank" d={drawing.polygons(figure.tiles())}/>
        <path class="blank-markings" d={figures.markings(figure)}/>
      }
    </svg>
    <span class="title"><Name figure={figure}/></span>
    <span class="medals">
      for level in Level.all { <span class="medal" class.won={@passed.has(level)}></span> }
    </span>
  </button>
}
