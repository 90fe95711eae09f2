// Every camper's review, in a table under the field.
import fields
import extra/data_table { column }
import ./outlook
import ./play
import ./rules/reviews { Sleep, Stars }
import ./star_row { StarRow }
import ./words

pub data Entry {
  name: Text,
  tent: Text,
  sleep: Sleep,
  pull: Int,
  hold: Int,
  ropes: Int,
  length: Int,
  stars: Stars,
}

pub Entry is fields.Fields

live entries = List.filled_by(play.current.guests.size, index => entry_for(index))

fn entry_for(index: Size) -> Entry {
  (guest, review) = (play.current.guests[index], outlook.standing_verdicts[index])
  Entry {
    name: guest.name,
    tent: guest.shape.label,
    sleep: review.sleep(),
    pull: review.pull,
    hold: review.hold,
    ropes: review.ropes,
    length: review.length,
    stars: review.stars(),
  }
}

pub view GuestBook() {
  live columns = [
    column("name", "Camper"),
    column("sleep", "In the wind"),
    column("pull", "Pull"),
    column("hold", "Hold"),
    column("ropes", "Ropes to cross"),
    column("length", "Walk"),
    column("stars", "Stars", cell_class: "card-top"),
  ]
  live table = data_table.table(@entries, entry => entry.name, @columns)

  <section class="guest-book">
    <h2>"Guest book for {outlook.forecast.name} night"</h2>
    <data_table.Table table={@table} label="Guest book" empty="Nobody has pitched a tent yet.">
      view cell(entry, field) {
        match field {
          "name" => "{entry.name}’s {entry.tent}"
          "sleep" => <span class="sleep-{entry.sleep.name}">{entry.sleep.label}</span>
          "length" => "{words.meters(entry.length)}"
          "stars" => <StarRow stars={entry.stars}/>
          else => "{@table.cell_text(entry, field)}"
        }
      }
    </data_table.Table>
  </section>
}
