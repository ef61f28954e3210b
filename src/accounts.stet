// How the morning stands: the tally, each buyer's account and the pay. All of it is worked out
// afresh from the fish and the trucks.
part of shift

// A bruised fish is also under one of the other four headings.
pub data Tally { delivered: Size, bruised: Size, sunk: Size, left_behind: Size, to_go: Size }

// How one buyer's fish have fared. `pay` includes the tip.
pub data Account {
  delivered: Size,
  bruised: Size,
  sunk: Size,
  left_behind: Size,
  tip: Int,
  pay: Int,
}

pub fn Shift.tally(self) -> Tally {
  claim result.delivered == @lots.count(fish => fish.status is :delivered)
  claim result.sunk == @lots.count(fish => fish.status is :sunk)
  claim result.left_behind == @lots.count(fish => fish.status is :left_behind)

  // A bruise counts wherever the fish ends up.
  claim result.bruised == @lots.count(fish => fish.is_bruised)

  // No fish is counted twice, and none goes missing.
  claim result.delivered + result.sunk + result.left_behind + result.to_go == 40

  Tally {
    delivered: @lots.count(fish => fish.status is :delivered),
    bruised: @lots.count(fish => fish.is_bruised),
    sunk: @lots.count(fish => fish.status is :sunk),
    left_behind: @lots.count(fish => fish.status is :left_behind),
    to_go: @lots.count(fish => fish.is_to_go()),
  }
}

pub fn Shift.account(self, bay: Bay) -> Account {
  claim result.tip == pay.tip_by_the_rules(self, bay)
  claim result.pay
    == result.tip + @lots.sum(fish => if fish.bay == bay { pay.fish_by_the_rules(fish) } else { 0 })

  // A buyer never costs the porter anything, unless one of their fish went into the harbor.
  claim if result.sunk == 0 { result.pay >= 0 }

  delivered = @lots.count(fish => fish.bay == bay and fish.status is :delivered)
  tip = pay.tip(@truck(bay), delivered)
  Account {
    delivered,
    bruised: @lots.count(fish => fish.bay == bay and fish.is_bruised),
    sunk: @lots.count(fish => fish.bay == bay and fish.status is :sunk),
    left_behind: @lots.count(fish => fish.bay == bay and fish.status is :left_behind),
    tip,
    pay: tip + @lots.sum(fish => if fish.bay == bay { pay.for_fish(fish) } else { 0 }),
  }
}

pub fn Shift.pay(self) -> Int {
  // Each fish and each tip counts exactly once.
  claim result
    == @lots.sum(fish => pay.fish_by_the_rules(fish))
      + Bay.all.sum(bay => pay.tip_by_the_rules(self, bay))

  Bay.all.sum(bay => @account(bay).pay)
}
