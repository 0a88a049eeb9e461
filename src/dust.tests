import ./coat { Share }
import ./floor { Spot }
import ./helpers { pair }

const ada = 0
const bo = 1

fn Dust.pass(edit self, minutes: Int, herd: Herd, wind: Side) {
  for _ in 0..minutes { @pass_minute(herd, wind) }
}

test "a patch is as bright as its contact was long, in any wind" {
  (minutes, brightness) = each(
    (1, "faint"),
    (44, "faint"),
    (45, "pale"),
    (149, "pale"),
    (150, "cream"),
    (299, "cream"),
    (300, "white"),
    (600, "white"),
  )
  var herd = pair(:left), dust = Dust(0)
  herd.lean(bo, ada)
  dust.pass(minutes, herd, each(Side.left, Side.front))
  herd.stop_leaning(bo)
  dust.pass(night.length - minutes, herd, :back)

  [patch] = dust.coat_of(ada).patches() else panic("Ada should have one patch")
  expect patch.part == :left_shoulder and patch.brightness.name == brightness
  expect patch.shares == [Share { friend: bo, minutes, against: [:chin] }]
}

test "friends who take turns share a patch, and the longer stay comes first" {
  var herd = pair(:left), dust = Dust(0)
  herd.lean(bo, ada)
  dust.pass(100, herd, :left)
  herd.move(bo, Spot { column: 0, row: 0 })
  cy = herd.add("Cy", :awake, Spot { column: 1, row: 2 })
  herd.lean(cy, ada)
  dust.pass(200, herd, :left)

  [patch] = dust.coat_of(ada).patches() else panic("Ada should have one patch")
  expect patch.brightness == :white
  expect patch.shares.map(share => (share.friend, share.minutes)) == [(cy, 200), (bo, 100)]
}

test "dust is thickest on a side that takes the wind" {
  var dust = Dust(0)
  dust.pass(10, pair(:left), :left)
  expect dust.coat_of(bo).fur(:left_flank).dust == 30
  expect dust.coat_of(bo).fur(:right_flank).dust == 10
  expect dust.coat_of(ada).furs.all(fur => fur.dust == 10)
  expect dust.minutes_sheltering(bo, ada) == 10 and dust.minutes_sheltering(ada, bo) == 0
}

test "a goat sees its own coat only in the morning" {
  var dust = Dust(night.length - 1)
  expect dust.seen_by(ada, ada) is none and dust.seen_by(bo, ada) is not none
  dust.pass(1, pair(:left), :left)
  expect dust.seen_by(ada, ada) is not none
}
