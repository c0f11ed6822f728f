// The scorebook as it's kept in the browser, for every tab.
import storage
import widgets/toasts
import ./scorebook { Entry, Scorebook }
import ./scores { Scorecard }

live saved = storage.slot("scorebook", Scorebook(), shows_notice: false)

pub live book = @saved.value

// This tab's latest test, unless that couldn't be saved, and the entry that it's compared with.
pub var filed: Entry? = none
pub var earlier: Entry? = none

pub action file(take card: Scorecard) {
  restart if running

  add(card)

  // A browser has no lock, so a tab that saves in the same instant may write over the new entry.
  await sleep(1s)
  if @filed is some(entry) and @book.has_lost(entry) { add(card) }
}

fn add(card: Scorecard) {
  @earlier = @book.latest(card.bag, card.material)
  @filed = save(it => it.add(card)) else none
}

pub fn rename(number: Size, typed: Str) { amend(it => it.rename(number, typed)) }

pub fn delete(number: Size) { amend(it => it.delete(number)) }

fn amend(make_change: pure fn(edit Scorebook)) {
  if save(make_change) is none { toasts.show("This browser couldn't save the scorebook.") }
}

// Returns none if the browser can't save. A slot would then go on showing the change, so that's
// taken back, or a wall might pass for saved when it isn't.
fn save<R: Owned>(make_change: pure fn(edit Scorebook) -> R) -> R? {
  (before, answer) = @saved.change(it => {
    was = copy it
    (was, make_change(edit it))
  })

  if not @saved.has_failed { return some(answer) }
  @saved.change(it => it = copy before)
  none
}
