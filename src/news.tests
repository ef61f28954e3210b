import vectors { vec2 }
import ./body { Body }

const sound = Tuna {
  bay: :two,
  body: Body { kilos: 100, middle: vec2(9.0, 9.0) },
  status: :on_dock,
}

const bruised = Tuna { ..sound, is_bruised: true }

fn headlines(before: Tuna, after: Tuna) -> List<Text> {
  between([before], [after]).map(event => event.headline())
}

test "a delivery, a bruise and a splash are each news" {
  expect headlines(bruised, Tuna { ..bruised, status: :delivered })
    == ["Delivered! Buyer 2 hauls it aboard."]
  expect headlines(sound, bruised) == ["Thud! Buyer 2's tuna is bruised."]
  expect headlines(sound, Tuna { ..sound, status: :sunk })
    == ["Splash! Buyer 2's tuna goes back to sea."]
}

test "nothing is news twice" (status: tuna.Status, is_bruised: Bool) {
  fish = Tuna { ..sound, status, is_bruised }
  expect headlines(fish, fish).is_empty()
}
