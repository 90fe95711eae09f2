// Playing with one finger. A test's own steps scroll to whatever they touch, which a player can't
// do, so these swipe until it's in sight.
import test_tabs { BoundingBox, BrowserTab, css, wait }
import ./helpers { field_name, in_hand, juns_pitch, juns_row, open_phone, placed, touch_at }

with test_tabs

// A finger that lands nearer to the field than this many pixels may be taken to be on it.
const clearance = 24.0

data Phone { tab: BrowserTab, width: F64, height: F64 }

fn Phone.new(width: Int, height: Int, moves: [Text] = []) -> Phone {
  Phone { tab: open_phone(width, height, moves: moves), width: F64(width), height: F64(height) }
}

fn Phone.field(self) -> BoundingBox { @tab.bounding_box(css("#field")) }

fn Phone.shows(self, box: BoundingBox) -> Bool {
  box.x >= 0.0 and box.y >= 0.0 and box.x + box.width <= @width and box.y + box.height <= @height
}

// The heights at which a swipe near the right edge of the screen keeps clear of the field.
fn Phone.swipe_starts(self) -> List<F64> {
  (field, side) = (@field(), 2.0 * clearance)
  List
    .filled_by(9, tenth => @height * F64(tenth + 1) / 10.0)
    .filter(y => not field.overlaps(BoundingBox {
      x: @width - 3.0 * clearance,
      y: y - clearance,
      width: side,
      height: side,
    }))
}

fn Phone.swipe(self, from: F64, to: F64) {
  surface = css(if @tab.count(css("dialog")) > 0 { "dialog" } else { "main" })
  box = @tab.bounding_box(surface)
  x = min(@width, box.x + box.width) - 2.0 * clearance - box.x
  @tab.finger_down(surface, x, from - box.y)
  @tab.finger_move(surface, x, to - box.y)
  @tab.finger_up()
}

// Swipes, without touching the field, until this match of the target is all on the screen.
fn Phone.reach(self, target: Str, index: Size = 0) {
  for _ in 0..12 {
    box = @tab.bounding_boxes(target)[index]
    if @shows(box) { return }
    (starts, distance) = (@swipe_starts(), box.y + (box.height - @height) / 2.0)
    from = (if distance > 0.0 { starts.last() } else { starts.first() })
      else panic("there's nowhere to swipe")
    @swipe(from, (from - distance).clamp(1.0, @height - 1.0))
  }

  panic("swiping never brought {target} into sight")
}

// The pause keeps the next press from counting as the rest of a double tap.
fn Phone.press(self, target: Str) {
  @reach(target)
  @tab.tap(target)
  wait(600ms)
  expect not @tab.overflows_horizontally(css("html"))
}

fn Phone.touch(self, east: F64, south: F64) {
  @reach(css("#field"))
  touch_at(@tab, east, south)
}

test "on a phone held either way, the field fits, and one finger can pitch and undo" {
  set_time_limit(3m)
  (width, height) = each((667, 375), (740, 360), (640, 360), (568, 320), (844, 390), (390, 844))
  phone = Phone(width, height)
  expect phone.shows(phone.field())
  phone.touch(9.75, 2.25)
  phone.press("Pitch here")
  expect juns_row(phone.tab).contains(" 16 ") and juns_row(phone.tab).contains(" 3.0 m")
  expect in_hand(phone.tab) == "Wren’s ridge tent"
  phone.press("Undo")
  expect field_name(phone.tab) == "The field, with 0 tents"
}

test "every phone, held either way, has room for the whole field and for a swipe beside it" {
  set_time_limit(5m)
  tab = open_phone(568, 320)
  for long in [568, 640, 700, 759, 760, 844, 960] {
    for short in [320, 360, 412, 480, 540] {
      for (width, height) in [(long, short), (short, long)] {
        tab.resize(width, height)
        phone = Phone { tab, width: F64(width), height: F64(height) }
        expect phone.shows(phone.field()) and not phone.swipe_starts().is_empty()
        expect not tab.overflows_horizontally(css("html"))
      }
    }
  }
}

test "one finger reaches every button and the field again, whatever is in hand, and it stays put" {
  set_time_limit(5m)
  (width, height) = each((568, 320), (320, 568))
  phone = Phone(width, height, moves: [juns_pitch, placed("windbreak", 7.0, 5.75)])
  for (button, east, south) in [
    ("", 9.75, 2.25), ("Board: 1 left", 8.0, 5.0), ("Take up", 7.0, 5.75),
  ] {
    if button != "" { phone.press(button) }
    phone.touch(east, south)
    before = phone.tab.texts(css(".turn"))
    for index in 0..phone.tab.bounding_boxes(css("button")).size {
      phone.reach(css("button"), index: index)
      expect not phone.field().overlaps(phone.tab.bounding_boxes(css("button"))[index])
    }

    phone.reach(css("tbody .stars"))
    expect not phone.field().overlaps(phone.tab.bounding_box(css(".guest-book")))
    phone.reach(css("#field"))
    expect phone.tab.texts(css(".turn")) == before
  }
}

test "a swipe that starts just off the field, on any side, leaves the aim alone" {
  set_time_limit(3m)
  (width, height) = each((568, 320), (390, 844))
  phone = Phone(width, height)
  phone.touch(9.75, 2.25)
  for (across, down) in [(-1.0, 0.0), (1.0, 0.0), (0.0, -1.0), (0.0, 1.0)] {
    phone.reach(css("#field"))
    (field, page) = (phone.field(), phone.tab.bounding_box(css("main")))
    x = field.x + field.width / 2.0 + across * (field.width / 2.0 + 3.0)
    y = field.y + field.height / 2.0 + down * (field.height / 2.0 + 3.0) - page.y
    phone.tab.finger_down(css("main"), x, y)
    phone.tab.finger_move(css("main"), x, y + 30.0)
    phone.tab.finger_up()
    expect phone.tab.has_text(css(".prospect"), "3.0 m")
  }
}

test "on the smallest phone, held either way, one finger plays a whole weekend" {
  set_time_limit(6m)
  (width, height) = each((568, 320), (320, 568))
  phone = Phone(width, height)
  phone.press("Rules")
  phone.press("Back to the field")
  for day, (east, south) in [(9.75, 2.25), (13.25, 5.75), (2.25, 5.75)] {
    if day > 0 { phone.press("Sleep until morning") }
    phone.touch(east, south)
    phone.press("Pitch here")
    phone.press("Stake: {day + 1} left")
    phone.touch(4.5, 2.5)
    for button in ["Place here", "Take up"] { phone.press(button) }
    phone.touch(4.5, 2.5)
    phone.press("Take it up")
    for _ in 0..5 { phone.press(css("button", showing: "No room?")) }
    phone.press("Let night fall")
  }

  expect field_name(phone.tab) == "The field, with 3 tents"
  for button in ["Next field", "Field 2", "Start"] { phone.press(button) }
  expect phone.tab.is_visible("Friday, arrival 1 of 6")
}
