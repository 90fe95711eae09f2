// The page, with every listener for the keys and the pointer.
import ./double_click
import ./field_view { FieldView }
import ./guest_book { GuestBook }
import ./help { Legend }
import ./keys
import ./panel { Panel }
import ./play
import ./pointer
import ./toolbar { Toolbar }

view Page() {
  <main
    class={if play.current.is_dark() { "dark" } else { "light" }}
    on.mount={
      double_click.guard_buttons()
      pointer.count_fingers_elsewhere()
    }
    on.pointerdown={double_click.begin_press(event)}
    on.pointerup={double_click.end_press(event)}
    on.keydown={keys.press(event, keys.page_commands)}
  >
    <header>
      <hgroup>
        <h1>"The Crowded Campsite"</h1>
        <p>"Huddle the tents against the wind, but don’t rope off the tap."</p>
      </hgroup>
      <Toolbar/>
    </header>
    // On a phone held sideways, the field slides within this box as the page scrolls.
    <div>
      <FieldView
        on.keydown={keys.press(event, keys.field_commands)}
        on.pointerenter={pointer.enter(event)}
        on.pointermove={pointer.move(event)}
        on.pointerdown={pointer.press(event)}
        on.pointercancel={pointer.cancel(event)}
        on.contextmenu={event.prevent_default()}
      />
    </div>
    <Panel/>
    <Legend/>
    <GuestBook/>
  </main>
}
