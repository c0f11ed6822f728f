// The scorebook as it's kept in the browser, for every tab.
import storage
import widgets/toasts
import ./scorebook { Entry, Filing, Scorebook }
import ./scores { Scorecard }

live saved = storage.slot("scorebook", Scorebook(), shows_notice: false)

pub live book = @saved.value

// How this tab's latest test was filed, if it could be, and the entry that it's compared with.
var filing: Filing? = none
pub var earlier: Entry? = none

// That test's entry, for as long as it's in the book.
pub live filed: Entry? = if @filing is some(latest) { @book.find(latest.entry) } else { none }

pub live pushed_out_notice: Text? =
  @filing?.pushed_out.map(entry => "{entry.name()} was pushed out to make room")

pub action file(take card: Scorecard) {
  restart if running

  add(card)

  // A browser has no lock, so a tab that saves in the same instant may write over the new entry.
  await sleep(1s)
  if @filing is some(latest) and @book.has_lost(latest.entry) {
    add(card)

    // The result may have been closed by now.
    if @pushed_out_notice is some(notice) { toasts.show(notice) }
  }
}

fn add(card: Scorecard) {
  @earlier = @book.latest(card.bag, card.material)
  @filing = save(it => it.add(card)) else none
}

pub fn rename(number: Size, typed: Str) { amend(it => it.rename(number, typed)) }

pub fn delete(number: Size) { amend(it => it.delete(number)) }

fn amend(make_change: pure fn(edit Scorebook)) {
  if save(make_change) is none { toasts.show("This browser couldn't save the scorebook.") }
}

// Returns none if the browser can't save. A slot would then go on showing the change, so that's
// taken back, or a wall might pass for saved when it isn't.
fn save<R: Owned>(make_change: pure fn(edit Scorebook) -> R) -> R? {
  (before, answer) = @saved.change(it => {
    was = copy it
    (was, make_change(edit it))
  })

  if not @saved.has_failed { return some(answer) }
  @saved.change(it => it = copy before)
  none
}
