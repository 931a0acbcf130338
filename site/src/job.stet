// A commission that's being played. Each tab keeps its own attempt at it.
import storage
import ./medals
import ./rules/attempt { Attempt, Hint }
import ./rules/commission { Commission }
import ./rules/edits { Junction }
import ./rules/perfect { Perfect }
import ./rules/survey { survey }
import ./shelf

pub helper job(commission: Commission) {
  live saved = storage.slot(
    "attempt {commission.number()}",
    Attempt(commission).saved(),
    area: :session,
    on.outside_change: catch_up(),
  )

  pub var attempt = Attempt.resumed(commission, @saved.value)

  // A hint is about the plan as it was asked for, so the next step puts it away.
  pub var hint: Hint? = none

  pub live solved = survey(@attempt.plan())
  pub live approved = Perfect.of(@solved)
  pub live award = @attempt.award()

  // An attempt is saved at once but its result a moment later, so a reload can come between them.
  task record_again { medals.record(@attempt) }

  pub fn flip(junction: Junction) {
    @saved.read_again()
    if @attempt.flip(junction) { arrive() }
  }

  pub fn go_back() {
    @saved.read_again()
    if @attempt.undo() { arrive() }
  }

  pub fn go_forward() {
    @saved.read_again()
    if @attempt.redo() { arrive() }
  }

  pub fn ask_for_hint() {
    @saved.read_again()
    if @award is not none { return }
    @hint = @attempt.take_hint()
    @saved.set(@attempt.saved())
  }

  pub fn restart() {
    @attempt = Attempt(commission)
    arrive()
  }

  // Back can return to an older copy of the page, after this tab has played on in a newer one. It
  // isn't told, so each step begins by looking.
  fn catch_up() {
    @hint = none
    @attempt = Attempt.resumed(commission, @saved.value)
  }

  fn arrive() {
    @hint = none
    @saved.set(@attempt.saved())
    medals.record(@attempt)
    if @approved is some(garden) { shelf.file(garden) }
  }
}
