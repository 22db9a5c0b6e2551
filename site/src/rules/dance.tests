import ./family { family }
import ./takes { Take }

fn names(cast: Cast) -> (Text, Text?) { (cast.lead.name, cast.partner?.name) }

test "a dance's shoes are found on the rack" {
  expect names(Dance {}.cast(family)) == ("Grandfather", none)
  expect names(Dance { lead: "uncle-theo", partner: "aunt-rosa" }.cast(family))
    == ("Uncle Theo", "Aunt Rosa")
}

test "Grandfather stands in for shoes that have gone, but doesn't partner himself" {
  expect names(Dance { lead: "gone", partner: "also gone" }.cast(family)) == ("Grandfather", none)
  expect names(Dance { lead: "gone", partner: "grandfather" }.cast(family)) == ("Grandfather", none)
}

test "a share only counts if there's a partner" {
  expect Dance {}.cast(family).feel(50).leans[1] == 320
  expect Dance { partner: "aunt-rosa" }.cast(family).feel(50).leans[1] == 90
}

test "the share is the partner's part, and shoes with no feel count as stiff" {
  expect Dance { partner: "aunt-rosa" }.cast(family).feel(25).leans[1] == 205
  empty = Shoes { ..grandfather, tapped: Take { pace: :easy, taps: [] } }
  expect Cast { lead: grandfather, partner: empty }.feel(25).leans[1] == 240
  expect Cast { lead: empty, partner: grandfather }.feel(25).leans[1] == 80
}

expect ticks_to_ms(2000, 120) == 500.0
