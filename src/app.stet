// The whole game, and what the player can do to it. It knows nothing of the terminal.
import ./news { Event }
import ./porter { Porter }
import ./shift { Shift }

const beats_per_second = 25

pub const beat_time = 1s / beats_per_second

const news_beats = 2 * beats_per_second

pub type App {
  pub readonly shift: Shift,
  pub porter: Porter,
  pub readonly recent: List<Event> = [],  // oldest first
}

pub fn App.new(seed: u64) -> App { App { shift: Shift.new(seed), porter: Porter.new() } }

pub fn App.beat(edit self) {
  @porter.beat()
  for edit event in @recent { event.age += 1 }
  @recent.retain(event => event.age < news_beats)

  before = @shift.lots
  for _ in 0..shift.steps_per_second / beats_per_second { @shift.step() }
  @recent.append(news.between(before, @shift.lots))
}

pub fn App.push(edit self) {
  if @porter.line_up(@shift.lots) is some(push) { @shift.push(push) }
}
