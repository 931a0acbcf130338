// A commission that's being played. Each tab keeps its own attempt at it.
import storage
import ./medals
import ./rules/attempt { Attempt, Hint }
import ./rules/commission { Commission }
import ./rules/edits { Junction }
import ./rules/perfect { Perfect }
import ./rules/survey { survey }
import ./shelf

// Everything that can change an attempt.
pub type Act = flip(Junction) | hint | restart | undo | redo

pub helper job(commission: Commission) {
  live saved = storage.slot(
    "attempt {commission.number()}",
    Attempt(commission).saved(),
    area: :session,
    on.outside_change: catch_up(),
  )

  pub var attempt = Attempt.resumed(commission, @saved.value)

  // A hint is about the plan as it was asked for, so the next step puts it away.
  pub var hint: Hint? = none

  pub live solved = survey(@attempt.plan())
  pub live approved = Perfect.of(@solved)
  pub live award = @attempt.award()

  // An attempt is saved at once but its result a moment later, so a reload can come between them.
  task record_again { medals.record(@attempt) }

  // Back and Forward can wake a copy of the page whose tab has since played on in another. It may
  // not have been told, so it looks before it acts, and `catch_up` runs if it was behind.
  pub fn perform(act: Act) {
    @saved.read_again()
    match act {
      :flip(junction) => if @attempt.flip(junction) { arrive() }
      :hint => give_hint()
      :restart => restart()
      :undo => if @attempt.undo() { arrive() }
      :redo => if @attempt.redo() { arrive() }
    }
  }

  fn catch_up() {
    @hint = none
    @attempt = Attempt.resumed(commission, @saved.value)
  }

  fn give_hint() {
    if @award is not none { return }
    @hint = @attempt.take_hint()
    save()
  }

  fn restart() {
    @attempt = Attempt(commission)
    arrive()
  }

  fn arrive() {
    @hint = none
    save()
    medals.record(@attempt)
    if @approved is some(garden) { shelf.file(garden) }
  }

  fn save() { @saved.set(@attempt.saved()) }
}
