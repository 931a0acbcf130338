// The player's results, which are saved in the browser and shared by its tabs. Each has a record of
// its own that's never changed or removed. Storage has no lock, so if they shared one value, two
// tabs that saved together could lose one.
import storage
import ./rules/attempt { Attempt }
import ./rules/awards { Award }
import ./rules/commission { Commission }

live saved = storage.records<Award>("awards")
live won = @saved.all.values()

pub live is_loading = @saved.is_loading
pub live are_all_gold = awards.are_all_gold(@won)

pub fn best(commission: Commission) -> Award? { awards.best(@won, commission) }

// Saves what the attempt wins as it stands, if that's anything.
pub fn record(attempt: Attempt) {
  award = attempt.award() else return
  @saved.set("{award.number} {award.medal.name} {award.flips}", award)
}
