import vectors { vec2 }
import ./body { Body }

const sound = Tuna {
  bay: :two,
  body: Body { kilos: 100, middle: vec2(9.0, 9.0) },
  status: :on_dock,
}

const bruised = Tuna { ..sound, is_bruised: true }

fn headlines(before: Tuna, after: Tuna) -> List<Text> {
  between([before], [after]).map(event => event.headline())
}

test "a delivery, a bruise and a splash are each news" {
  expect headlines(bruised, Tuna { ..bruised, status: :delivered })
    == ["Delivered! Buyer 2 hauls it aboard."]
  expect headlines(sound, bruised) == ["Thud! Buyer 2's tuna is bruised."]
  expect headlines(sound, Tuna { ..sound, status: :sunk })
    == ["Splash! Buyer 2's tuna goes back to sea."]
}

test "nothing is news twice" (status: tuna.Status, is_bruised: Bool) {
  fish = Tuna { ..sound, status, is_bruised }
  expect headlines(fish, fish).is_empty()
}

fn fish_for(bay: Bay) -> Tuna { Tuna { ..sound, bay } }

fn departure(bay: Bay, tip: Int = 0, left_behind: Size = 0) -> Event {
  delivered = 8 - left_behind
  account = Account { delivered, bruised: 0, sunk: 0, left_behind, tip, pay: 0 }
  Event { kind: :truck_left(bay, outcome_of(account)) }
}

test "a truck is named with its tip, or how many it left behind" {
  expect summary([departure(:five, tip: 180)], 80) == "Truck 5 leaves, and tips 180."
  expect summary([departure(:one, left_behind: 3)], 80) == "Truck 1 leaves 3 fish behind."
  expect summary([departure(:two)], 80) == "Truck 2 leaves, with no tip."
}

test "no news of a fish hides a truck, and the latest shows beside it" {
  var recent: List<Event> = [
    Event { kind: :delivered(fish_for(:five)) },
    Event { kind: :sunk(fish_for(:one)) },
  ]
  recent.insert(each(0..=2), departure(:five, tip: 1438))
  expect summary(recent, 80)
    == "Truck 5 leaves, and tips 1438.  Splash! Buyer 1's tuna goes back to sea."
}

test "trucks that leave together are all named" {
  recent = [departure(:four, left_behind: 8), departure(:one), departure(:two, tip: 6)]
  expect summary(recent, 80) == "Trucks gone! 4: 8 behind, 1: no tip, 2: tip 6"
}

test "however many trucks leave, the news fits in 80 columns" {
  bays = Bay.all[..each(1..=5)]
  latest = Event { kind: each(Kind.delivered(sound), Kind.bruised(sound), Kind.sunk(sound)) }
  line =
    summary(bays.map(bay => departure(bay, tip: 1438)) + [latest], 80) else panic("there's news")
  expect line.size <= 80 and line.count("1438") == bays.size
}

fn news_of(gaffing: Gaffing) -> Text? { summary([Event { kind: :gaff(gaffing) }], 80) }

test "the news of G has the buyer and the gaffs left, and says if a fish was skipped" {
  bay = each(Bay.all)
  (gaffs_left, left) = each((2, "2 gaffs left."), (1, "1 gaff left."), (0, "0 gaffs left."))
  expect news_of(:gaffed(bay, gaffs_left, has_passed_over: false))
    == "Gaffed buyer {bay.number}'s tuna! {left}"
  expect news_of(:gaffed(bay, gaffs_left, has_passed_over: true))
    == "Skipped a fish, gaffed buyer {bay.number}'s! {left}"
}

test "the news of G says why nothing was gaffed" {
  expect news_of(:no_gaff_left) == "No gaff is left this morning."
  expect news_of(:harbor_empty) == "There's no fish to gaff."
  expect news_of(:trucks_gone) == "No fish to gaff: its truck has left."
}

test "a truck whose last fish fell in is named with no tip, beside the news of G" {
  (has_passed_over, of_gaff) = each(
    (true, "Skipped a fish, gaffed buyer 1's! 2 gaffs left."),
    (false, "Gaffed buyer 1's tuna! 2 gaffs left."),
  )

  var morning = shift.with_seven_delivered(0)
  shift.sink(edit morning, 39)
  recent = departures(Bay.all, morning)
    + [Event { kind: :gaff(:gaffed(:one, gaffs_left: 2, has_passed_over: has_passed_over)) }]
  expect summary(recent, 80) == "Truck 5 leaves, with no tip.  {of_gaff}"
}

test "any news of the gaff shows beside that of one truck or two" {
  trucks = Bay.all[..each(1, 2)].map(bay => departure(bay, tip: 1438))
  latest = Event {
    kind: :gaff(
      each(
        :gaffed(:three, gaffs_left: 2, has_passed_over: false),
        :no_gaff_left,
        :harbor_empty,
        :trucks_gone,
      )
    ),
  }

  line = summary(trucks + [latest], 80) else panic("there's news")
  expect line.size <= 80 and line.starts_with("Truck") and line.ends_with(latest.headline())
}

test "the news that G passed over a fish shows beside any news of one truck" {
  truck = each(departure(:five), departure(:five, tip: 1438), departure(:five, left_behind: 8))
  latest = Event { kind: :gaff(:gaffed(:one, gaffs_left: each(0..=2), has_passed_over: true)) }
  expect summary([truck, latest], 80) == "{truck.headline()}  {latest.headline()}"
}
