// The screen on which a commission is played.
import widgets/shortcuts { Command }
import ../job { Act, job }
import ../rules/commission { Commission }
import ../rules/minutes
import ../rules/plan { Owner }
import ./advice { Advice }
import ./boards { Boards }
import ./frame { Frame }
import ./keys { Keys, command_for }
import ./medal { Badge }
import ./sizes { Unbroken }
import ./undoing { UndoButtons, undo_commands }

const commands: List<Command<Act>> =
  [Command { id: Act.hint, label: "Hint", keys: "h" }] + undo_commands(Act.undo, Act.redo)

pub view CommissionScreen(number: Text) at "/commissions/{number}" in Frame {
  match Commission.numbered(number) {
    some(commission) => <Job commission={commission}/>
    none => {
      <title>"Commissions · Every Plot a Square"</title>
      <p class="empty">
        "There’s no such commission. " <a href="/commissions">"Pick one from the list."</a>
      </p>
    }
  }
}

view Job(commission: Commission) {
  live game = job(commission)

  // Choosing a plot only helps to find it in the sketch.
  var chosen: Owner? = none

  <div class="screen" tabindex="-1">
    <title>"Commission {commission.number()} · Every Plot a Square"</title>
    <Keys on.press={if command_for(value, commands) is some(act) { @game.perform(act) }}/>
    <div class="brief">
      <p class="lede">
        "Commission {commission.number()}: "
        <strong class="wish"><Unbroken text={minutes.wording(commission.wish)}/></strong>
      </p>
      <p class="score">
        <span class="par">"Par {commission.par}"</span>
        <b class="flips" role="status">{@game.attempt.flips.with_noun("flip")}</b>
      </p>
    </div>
    <Boards
      solved={@game.solved}
      chosen={@chosen}
      advised={if @game.hint is some(:flip(junction)) { junction } else { none }}
      named={commission.wish.named()}
      on.choose={@chosen = value}
      on.flip={@game.perform(:flip(value))}
    >
      view beside_heading() {
        <UndoButtons
          can_undo={@game.attempt.can_undo()}
          can_redo={@game.attempt.can_redo()}
          on.undo={@game.perform(:undo)}
          on.redo={@game.perform(:redo)}
        />
        <button class="ghost" on.click={@game.perform(:restart)}>"Restart"</button>
      }
      view above_sketch() { <Coach game={@game}/> }
      view below_sketch() { <Outcome game={@game}/> }
      view beside_slid_note() {
        // A result is only for a plan that was reached by flips, and a redrawn one isn't.
        <small class="muted">
          "A commission allows only flips, so its sketch can’t be redrawn."
        </small>
      }
    </Boards>
  </div>
}

view Coach(game: job) {
  <Advice
    is_advising={game.hint is not none}
    disabled={game.award is not none}
    on.click={game.perform(:hint)}
  >
    match game.hint {
      some(:flip(_)) => "Flip the gold post, and par can still be made."
      some(:out_of_reach) => "Par is out of reach from here. Undo or Restart."
      none if game.attempt.has_help => "This attempt has had help. Restart to try for gold."
      none => "Click a round post to flip its junction. A hint rules out gold."
    }
  </Advice>
}

view Outcome(game: job) {
  commission = game.attempt.commission

  <div class="outcome" role="status">
    if game.award is some(award) {
      <p class="met">"Met in {award.flips.with_noun("flip")}."</p>
      <Badge medal={award.medal}>{award.medal.title}</Badge>
      if commission.next() is some(next) {
        <a class="button primary" href="/commissions/{next.number()}">"Next commission"</a>
      }
    } else if game.approved is some(garden)
        and minutes.lack(commission.wish, garden) is some(lack) {
      <p class="lack"><Unbroken text={lack}/></p>
    }
  </div>
}
