// The whole game, and what the player can do to it. It knows nothing of the terminal.
import ./dock { Bay }
import ./glaze
import ./news { Event }
import ./porter { Porter }
import ./shift { Shift }
import ./steps { steps_per_second }

const beats_per_second = 25

pub const beat_time = 1s / beats_per_second

const news_beats = 2 * beats_per_second

// The clock runs only while the player is working.
pub type Phase = briefing | working | paused | finished

// Each way that the game can be kept waiting.
pub type Interruption =
  | pause         // The player asked for it, and it lasts until they go back to work.
  | small_window  // There's no room to show the dock.
  | stall         // The program was suspended by Ctrl-Z, or held up.

pub type App {
  pub readonly phase: Phase = :briefing,
  pub readonly shift: Shift,
  pub porter: Porter,
  pub readonly recent: List<Event> = [],  // oldest first
  pub readonly best_pay: Int? = none,     // of the mornings that have finished
  seed: u64,
}
  // The final tally is only shown once every truck has left.
  claim if @phase is :finished { @shift.is_over() }

  // Until the trucks leave, nothing that the player does takes back a delivery or any glaze.
  claim every method {
    if old @phase is not :finished {
      shift.is_fair_change(old @shift.lots, @shift.lots)
        and glaze.is_nowhere_thinner(@shift.glaze, old @shift.glaze)
    }
  }

  // Nor does it bring a truck back, or touch that buyer's fish.
  claim every method {
    if old @phase is not :finished {
      every bay: Bay { shift.stays_gone(old @shift, @shift, bay) }
    }
  }

  // Only the gaff takes a fish out of the harbor.
  claim every method except [gaff] {
    if old @phase is not :finished { shift.gaffs_nothing(old @shift, @shift) }
  }

  // The final tally stands until the next morning, even if the trucks were sent off early.
  claim every method except [start_work] {
    if old @phase is :finished { @phase is :finished and identical(@shift, old @shift) }
  }

  // The best changes only as a morning finishes, and then only to that morning's pay, if it's
  // higher.
  claim every method {
    if old @phase is not :finished and @phase is :finished {
      @best_pay
        == if old @best_pay is some(best) and best > @shift.pay() { best } else { @shift.pay() }
    } else {
      @best_pay == old @best_pay
    }
  }

pub fn App.new(seed: u64) -> App { App { shift: Shift.new(seed), porter: Porter.new(), seed } }

// Starts or resumes work. After a shift has finished, this starts the next morning's.
pub fn App.start_work(edit self) {
  claim if old @phase is :finished {
    @shift.gaffs_left == 3
  } else {
    identical(@porter, old @porter)
  }

  if @phase is :finished { self = App { ..App.new(@seed +% 1), best_pay: @best_pay } }
  @phase = :working
}

// Whenever the game waits, a run ends. It wouldn't by itself, since the porter goes by beats, and
// there are none during a wait.
pub fn App.interrupt(edit self, interruption: Interruption) {
  claim @porter.is_halted() and @porter.position == old @porter.position

  @porter.halt()
  if interruption is :pause and @phase is :working { @phase = :paused }
}

pub fn App.send_trucks_off(edit self) {
  if @phase is :finished { return }
  were_open = @shift.open_bays()
  @shift.send_trucks_off()
  @recent.append(news.departures(were_open, @shift))
  @finish()
}

fn App.finish(edit self) {
  proved require @phase is not :finished, @shift.is_over()

  pay = @shift.pay()
  @best_pay = max(pay, @best_pay else pay)
  @phase = :finished
}

pub fn App.beat(edit self) {
  claim if old @phase is not :working { identical(self, old self) }

  // However much time goes by, a porter who has halted stays put.
  claim if (old @porter).is_halted() {
    @porter.is_halted() and @porter.position == old @porter.position
  }

  // The morning ends by itself just when every truck has left.
  claim if old @phase is :working {
    (@phase is :finished) == every bay: Bay { @shift.truck(bay).has_left }
  }

  if @phase is not :working { return }
  @porter.beat()
  for edit event in @recent { event.age += 1 }
  @recent.retain(event => event.age < news_beats)

  before = @shift.lots
  were_open = @shift.open_bays()
  for _ in 0..steps_per_second / beats_per_second { @shift.step() }
  @recent.append(news.between(before, @shift.lots))
  @recent.append(news.departures(were_open, @shift))
  if @shift.is_over() { @finish() }
}

pub fn App.push(edit self) {
  claim if old @phase is not :working { identical(self, old self) }

  if @phase is :working and @porter.line_up(@shift.lots) is some(push) { @shift.push(push) }
}

pub fn App.call_next(edit self) {
  claim if old @phase is not :working { identical(self, old self) }

  if @phase is :working { @shift.call_next() }
}

pub fn App.gaff(edit self) {
  claim if old @phase is not :working { identical(self, old self) }

  // At most one fish leaves the harbor, and a gaff is used just if one does.
  spec before = old @shift
  claim 0 <= before.gaffs_left - @shift.gaffs_left <= 1
  claim before.tally().sunk - @shift.tally().sunk == before.gaffs_left - @shift.gaffs_left

  if @phase is :working { @recent.push(Event { kind: :gaff(@shift.gaff()) }) }
}
