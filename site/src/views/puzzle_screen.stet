// The screen on which a garden is packed. Its address holds the plan, so it can be sent to a
// friend.
import browser
import icons { Icon }
import router
import widgets/toasts
import ../puzzle { Act, puzzle }
import ../rules/minutes
import ../rules/perfect { Perfect }
import ./aiming { aiming }
import ./carrying { carrying }
import ./frame { Frame }
import ./ground { Ground }
import ./keys { Keys, command_for }
import ./tray { Carried, Tray }
import ./undoing { UndoButtons, undo_commands }

const commands = undo_commands(Act.undo, Act.redo)

pub view PuzzleScreen(code: Text) at "/pack/{code}" in Frame {
  <title>"Packing puzzle · Every Plot a Square"</title>
  match Perfect.read(code) {
    some(garden) => <Puzzle garden={garden}/>
    none => <p class="empty">
      "This link isn’t to an approved garden. " <a href="/album">"Pick one from the album."</a>
    </p>
  }
}

view Puzzle(garden: Perfect) {
  live game = puzzle(garden)
  live carrier = carrying(@game)
  live aimer = aiming(@game)

  fn press(event: KeyboardEvent) {
    match command_for(event, commands) {
      some(act) => @game.perform(act)
      none => @aimer.steer(event)
    }
  }

  <div
    class="screen"
    tabindex="-1"
    style.--columns={garden.solved.width}
    style.--rows={garden.solved.height}
  >
    <Keys on.press={press(value)}/>
    <p class="lede">
      "A gale has scattered the plots. " <strong>"Fit them all back between the walls."</strong>
      " Any way that fits will do."
    </p>
    <div class="boards">
      <section class="board lawn" aria-label="The garden">
        <header>
          <h2>{minutes.garden_size(garden.solved)}</h2>
          <small class="bare">"Bare ground: {@game.packing.bare_ground().with_commas()}"</small>
        </header>
        <Ground game={@game} carrier={@carrier} aimer={@aimer}/>
        <Progress game={@game}/>
      </section>
      <section class="board loose" aria-label="The loose plots">
        <header>
          <h2>"Loose plots"</h2>
          <div class="row" style.--gap="0.1rem">
            <UndoButtons
              can_undo={@game.history.can_undo()}
              can_redo={@game.history.can_redo()}
              on.undo={@game.perform(:undo)}
              on.redo={@game.perform(:redo)}
            />
            <button
              class="ghost"
              disabled={@game.packing.is_finished()}
              on.click={@game.perform(:place_one)}
            >
              <Icon name={icons.lightbulb}/>"Place one"
            </button>
            <button class="ghost" on.click={@game.perform(:scramble)}>
              <Icon name={icons.shuffle}/>"Scramble"
            </button>
          </div>
        </header>
        <Tray game={@game} carrier={@carrier}/>
        <button class="ghost share" on.click={copy_link()}>
          <Icon name={icons.link}/>"Copy a link to this puzzle"
        </button>
      </section>
    </div>
    <Carried game={@game} carrier={@carrier}/>
  </div>
}

action copy_link() {
  skip if running

  if await Clipboard.write("{window.origin}{router.url}") {
    toasts.show("Copied. Whoever opens it gets the same puzzle.", kind: :success)
  } else {
    toasts.show("This browser wouldn’t copy it. The page’s own address is the link.")
  }
}

view Progress(game: puzzle) {
  live left = game.packing.pieces.count(piece => not piece.is_placed)

  <p class="progress" role="status">
    if @left == 0 {
      <strong class="stamp">"Packed"</strong> "Every plot is back, without a gap."
    } else if game.hand.aim is some(nook) {
      "The {nook.side.with_commas()} would go {nook.x.with_commas()} across and {nook.y.with_commas()} down."
    } else if game.hand.held is none {
      "{@left.with_noun("plot")} to go. Drag one in, or click it and then its place."
    } else if game.hand.open_nooks.is_empty() {
      "There’s no room left for that one. Click a plot in the garden to take it back."
    } else {
      "Choose a gold dot, by pointing or with the arrow keys and Enter."
    }
  </p>
}
