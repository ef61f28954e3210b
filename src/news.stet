// What has just happened to a fish or a truck, or with the gaff, for the player to be told.
import ./dock { Bay }
import ./shift { Account, Gaffing, Shift }
import ./tuna { Tuna }

pub type Kind =
  | delivered(Tuna)
  | bruised(Tuna)
  | sunk(Tuna)
  | gaff(Gaffing)
  | truck_left(Bay, Outcome)

// How a buyer's morning ended.
pub type Outcome = left_behind(fish: Size) | tipped(coins: Int) | no_tip

// `age` is in beats.
pub data Event { kind: Kind, age: Size = 0 }

// Compares the same lots at two moments.
pub fn between(before: [Tuna], after: [Tuna]) -> List<Event> {
  require before.size == after.size

  var events = List<Event>()
  for lot, fish in after {
    if change(before[lot], fish) is some(kind) { events.push(Event { kind }) }
  }

  events
}

fn change(before: Tuna, after: Tuna) -> Kind? {
  match (before.status, after.status) {
    (:on_dock, :delivered) => :delivered(after)
    (:on_dock, :sunk) => :sunk(after)
    _ if after.is_bruised and not before.is_bruised => :bruised(after)
    else => none
  }
}

pub fn departures(were_open: [Bay], morning: Shift) -> List<Event> {
  were_open.filter(bay => morning.truck(bay).has_left).map(bay => {
    Event { kind: :truck_left(bay, outcome_of(morning.account(bay))) }
  })
}

fn outcome_of(account: Account) -> Outcome {
  if account.left_behind > 0 { return :left_behind(account.left_behind) }
  if account.tip > 0 { :tipped(account.tip) } else { :no_tip }
}

// Names every truck that has just left, and then gives the latest other news if there's room.
pub fn summary(recent: [Event], columns: Size) -> Text? {
  other_news =
    recent.last_where(event => event.kind is not :truck_left(_, _)).map(event => event.headline())
  of_trucks = truck_news(recent) else return other_news
  if other_news is some(latest) and of_trucks.size + 2 + latest.size <= columns {
    return "{of_trucks}  {latest}"
  }

  of_trucks
}

// All five can leave together, and this is brief enough that they still fit on a line.
fn truck_news(recent: [Event]) -> Text? {
  gone = recent.filter_map(event => {
    if event.kind is :truck_left(bay, outcome) { (bay, outcome) } else { none }
  })

  match gone {
    [] => none
    [(bay, outcome)] => truck_headline(bay, outcome)
    else => "Trucks gone! " + gone.map(((bay, outcome)) => truck_note(bay, outcome)).join(", ")
  }
}

fn Event.headline(self) -> Text {
  match @kind {
    :delivered(fish) => "Delivered! Buyer {fish.bay.number} hauls it aboard."
    :bruised(fish) => "Thud! Buyer {fish.bay.number}'s tuna is bruised."
    :sunk(fish) => "Splash! Buyer {fish.bay.number}'s tuna goes back to sea."
    :gaff(gaffing) => gaff_headline(gaffing)
    :truck_left(bay, outcome) => truck_headline(bay, outcome)
  }
}

fn gaff_headline(gaffing: Gaffing) -> Text {
  match gaffing {
    :gaffed(bay, gaffs_left, has_passed_over) => {
      left = "{gaffs_left.with_noun("gaff", "gaffs")} left."
      if has_passed_over {
        "Skipped a fish, gaffed buyer {bay.number}'s! {left}"
      } else {
        "Gaffed buyer {bay.number}'s tuna! {left}"
      }
    }
    :no_gaff_left => "No gaff is left this morning."
    :harbor_empty => "There's no fish to gaff."
    :trucks_gone => "No fish to gaff: its truck has left."
  }
}

fn truck_headline(bay: Bay, outcome: Outcome) -> Text {
  match outcome {
    :left_behind(fish) => "Truck {bay.number} leaves {fish} fish behind."
    :tipped(coins) => "Truck {bay.number} leaves, and tips {coins}."
    :no_tip => "Truck {bay.number} leaves, with no tip."
  }
}

fn truck_note(bay: Bay, outcome: Outcome) -> Text {
  match outcome {
    :left_behind(fish) => "{bay.number}: {fish} behind"
    :tipped(coins) => "{bay.number}: tip {coins}"
    :no_tip => "{bay.number}: no tip"
  }
}
