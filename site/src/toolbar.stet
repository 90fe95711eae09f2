// The score, and the buttons beside it.
import icons { Icon }
import widgets/dialog { Dialog }
import ./actions
import ./help { HelpButton }
import ./play
import ./rules/festival { FieldNumber, field_count }

var is_choosing_field = false

fn start(field: FieldNumber) {
  actions.start_weekend(field)
  @is_choosing_field = false
}

pub view Toolbar() {
  <div class="toolbar">
    <output aria-label="Stars so far">
      <span class="stars">"★"</span>" {play.current.stars()}"
    </output>
    <button class="ghost" disabled={not play.can_undo} on.click={play.undo()}>
      <Icon name={icons.undo_2}/>"Undo"
    </button>
    <button class="ghost" on.click={@is_choosing_field = true}>
      <Icon name={icons.map}/>"Field {play.field_number}"
    </button>
    <HelpButton/>
  </div>
  if @is_choosing_field { <FieldChooser/> }
}

view FieldChooser() {
  var number: FieldNumber? = play.field_number

  <Dialog aria-label="Start a new weekend" on.close={@is_choosing_field = false}>
    <form on.submit={if @number is some(field) { start(field) }}>
      <h2>"Start a new weekend"</h2>
      <p>
        "A field’s number decides its trees, its weather and its campers, so a friend can try to beat you on the same one."
      </p>
      <label>"Field number" <input inputmode="numeric" value={edit @number}/></label>
      <button type="button" on.click={@number = FieldNumber.of(1 + Random.below(field_count))}>
        <Icon name={icons.dices}/>"Pick one at random"
      </button>
      if play.has_begun and play.current.phase != :over {
        <p class="alert warning">"Starting again clears the camp that you’re pitching."</p>
      }
      <footer>
        <button type="button" on.click={@is_choosing_field = false}>"Cancel"</button>
        <button class="primary" disabled={@number is none}>"Start"</button>
      </footer>
    </form>
  </Dialog>
}
