// How far a test has got, and when it ends. The page only hears from the GPU now and then, and
// late. So the world waits at the step where the test would end, until it's known whether there was
// news.
import ./bodies { Time }
import ./tally { Report }

// A test ends after this many steps with no news, which is 15 seconds.
const patience = 900

// `done` counts the marbles that are home or spilled, out of `count`.
pub type Progress {
  pub readonly count: Size,
  pub readonly done: Int = 0,
  steps: u32 = 0,
  latest_news: u32 = 0,
}

pub fn Progress.new(count: Size) -> Progress { Progress { count } }

pub fn Progress.hear(edit self, report: Report) {
  @done += report.finishes + report.spills.sum(spills => Int(spills))
  (@steps, @latest_news) = (report.steps, report.latest_news)
}

pub fn Progress.allows_tick(self, time: Time) -> Bool {
  time.steps_ended() < Int(@latest_news) + patience
}

pub fn Progress.is_over(self) -> Bool { @done == @count or @steps >= Int(@latest_news) + patience }
