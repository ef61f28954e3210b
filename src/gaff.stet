// Getting a fish back out of the harbor.
part of shift

const gaffs_per_morning = 3

// What came of reaching for the gaff.
pub type Gaffing =
  | gaffed(bay: Bay, gaffs_left: Size, has_passed_over: Bool)
  | no_gaff_left
  | harbor_empty
  | trucks_gone  // of all the fish that are in the harbor

pub fn Shift.gaff(edit self) -> Gaffing {
  // It works whenever there's a gaff left and a fish to get back, and otherwise says why not.
  claim match result {
    :no_gaff_left => old @gaffs_left == 0
    :harbor_empty => every fish in old @lots { fish.status is not :sunk }
    :trucks_gone => (old self).tally().sunk > 0
      and every fish in old @lots { not can_be_got_back(old self, fish) }
    :gaffed(_, gaffs_left, _) => gaffs_left == @gaffs_left and @gaffs_left == old @gaffs_left - 1
  }

  claim result is :gaffed(_, _, _) or identical(self, old self)

  // The last to fall in is in the hall, bruised and at rest, and no other fish changes. It says
  // whether it passed over a later one.
  claim if result is :gaffed(bay, _, has_passed_over) {
    any lot, fish in @lots {
      is_last_to_get_back(old self, lot)
        and has_passed_over == has_later_in_harbor(old self, lot)
        and fish.bay == bay
        and fish.status is :waiting
        and fish.is_bruised
        and fish.body.is_at_rest()
        and every other in 0..catch_size {
          other == lot or identical(@lots[other], (old @lots)[other])
        }
    }
  }

  claim identical(@glaze, old @glaze) and @trucks == old @trucks and @call == old @call

  // A gaff never costs the porter anything.
  claim @pay() >= (old self).pay()

  if @gaffs_left == 0 { return :no_gaff_left }
  if @tally().sunk == 0 { return :harbor_empty }
  lot = @next_to_gaff() else return :trucks_gone
  has_passed_over = @in_harbor().any(other => (@fell_at[other], other) > (@fell_at[lot], lot))
  @lots[lot] = Tuna { ..auction.back_in_hall(@lots[lot]), is_bruised: true }
  @trails[lot] = no_trail  // The slide that took it over the edge has ended.
  @gaffs_left -= 1
  :gaffed(@lots[lot].bay, @gaffs_left, has_passed_over)
}

fn Shift.in_harbor(self) -> List<Int> {
  List.filled_by(catch_size, lot => lot).filter(lot => @lots[lot].status is :sunk)
}

// A buyer's account is closed once their truck has left, so the gaff passes over their fish.
fn Shift.next_to_gaff(self) -> Size? {
  claim match result {
    some(lot) => is_last_to_get_back(self, lot)
    none => every fish in @lots { not can_be_got_back(self, fish) }
  }

  @in_harbor()
    .filter(lot => not @truck(@lots[lot].bay).has_left)
    .max_by(lot => (@fell_at[lot], lot))
}

// Notes when each fish falls in, so that the gaff can tell which was last.
fn time_falls(before: [Tuna], after: [Tuna], edit fell_at: [Size], now: Size) {
  require before.size == after.size, fell_at.size == after.size

  for lot, fish in after {
    if fish.status is :sunk and before[lot].status is not :sunk { fell_at[lot] = now }
  }
}
