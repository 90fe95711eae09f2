// Playing with one finger. A test's own steps scroll to whatever they touch, which a player can't
// do, so these swipe until it's in sight.
import test_tabs { BoundingBox, BrowserTab, css }
import ./helpers { field_name, in_hand, juns_row, open_phone }

with test_tabs

// A finger that lands nearer to the field than this many pixels may be taken to be on it.
const clearance = 24.0

data Phone { tab: BrowserTab, width: F64, height: F64 }

fn Phone.new(width: Int, height: Int, moves: [Text] = []) -> Phone {
  Phone { tab: open_phone(width, height, moves: moves), width: F64(width), height: F64(height) }
}

fn Phone.field(self) -> BoundingBox { @tab.bounding_box(css("#field")) }

fn Phone.shows(self, box: BoundingBox) -> Bool {
  box.x >= 0.0 and box.y >= 0.0 and box.x + box.width <= @width and box.y + box.height <= @height
}

// The heights at which a swipe near the right edge of the screen keeps clear of the field.
fn Phone.swipe_starts(self) -> List<F64> {
  (field, side) = (@field(), 2.0 * clearance)
  List
    .filled_by(9, tenth => @height * F64(tenth + 1) / 10.0)
    .filter(y => not field.overlaps(BoundingBox {
      x: @width - 3.0 * clearance,
      y: y - clearance,
      width: side,
      height: side,
    }))
}

// Swipes, without touching the field, until the target is all on the screen.
fn Phone.reach(self, target: Str) {
  for _ in 0..12 {
    box = @tab.bounding_box(target)
    if @shows(box) { return }
    (starts, distance) = (@swipe_starts(), box.y + (box.height - @height) / 2.0)
    from = (if distance > 0.0 { starts.last() } else { starts.first() })
      else panic("there's nowhere to swipe")
    (x, top) = (@width - 2.0 * clearance, @tab.bounding_box(css("main")).y)
    @tab.finger_down(css("main"), x, from - top)
    @tab.finger_move(css("main"), x, (from - distance).clamp(1.0, @height - 1.0) - top)
    @tab.finger_up()
  }

  panic("swiping never brought {target} into sight")
}

fn Phone.press(self, target: Str) {
  @reach(target)
  @tab.tap(target)
}

fn Phone.touch(self, east: F64, south: F64) {
  @reach(css("#field"))
  helpers.touch_at(@tab, east, south)
}

test "on a phone held either way, the field fits, and one finger can pitch and undo" {
  set_time_limit(3m)
  (width, height) = each((667, 375), (740, 360), (640, 360), (568, 320), (844, 390), (390, 844))
  phone = Phone(width, height)
  expect phone.shows(phone.field())
  phone.touch(9.75, 2.25)
  phone.press("Pitch here")
  expect juns_row(phone.tab).contains(" 16 ") and juns_row(phone.tab).contains(" 3.0 m")
  expect in_hand(phone.tab) == "Wren’s ridge tent"
  phone.press("Undo")
  expect field_name(phone.tab) == "The field, with 0 tents"
}
