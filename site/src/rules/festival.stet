// All that's settled before the player starts: the field, the weather and who is coming.
import random { Rng }
import ./field { Field }
import ./grid { Heading }
import ./tents { Shape }
import ./wind { Force, Wind }

// A field's number decides its whole festival, so that two people can play the same one.
pub const field_count = 9999
pub type FieldNumber = Int where 1 <= it <= field_count, "Choose a field from 1 to 9999."

pub const arrivals_per_day = 6

// `hue` is the color of the camper's tent, in degrees round the color wheel.
pub data Camper { key name: Text, shape: Shape, hue: Int }
pub data Day { key name: Text, wind: Wind }
pub data Festival { field: Field, days: List<Day>, campers: List<Camper> }

const names: List<Text> = [
  "Ada", "Bram", "Cleo", "Dev", "Esme", "Finn", "Greta", "Hugo", "Imani", "Jun", "Kofi", "Lotte",
  "Mo", "Nell", "Otis", "Priya", "Quinn", "Rosa", "Sami", "Theo", "Uma", "Vik", "Wren", "Yuki",
]

// Every festival gets these tents, in its own order, and two bell tents.
const small_shapes: List<Shape> = [
  :wedge, :wedge, :pyramid, :pyramid, :pyramid, :ridge, :ridge, :ridge, :ridge,
  :dome, :dome, :dome, :dome, :tunnel, :tunnel, :tunnel,
]

const hues = [12, 198, 44, 332, 172, 28, 262, 354, 218]

pub fn Festival.new(number: FieldNumber) -> Festival {
  var rng = random.new(number)
  Festival { field: field.generate(edit rng), days: forecast(edit rng), campers: invite(edit rng) }
}

// Each night the wind is stronger, and has swung an eighth of a turn further.
fn forecast(edit rng: Rng) -> List<Day> {
  first = Heading.all[2 * rng.below(4)]
  swing = if rng.chance(0.5) { 1 } else { -1 }
  [
    Day { name: "Friday", wind: Wind { from: first, force: :breeze } },
    Day { name: "Saturday", wind: Wind { from: first.turned(swing), force: :gusts } },
    Day { name: "Sunday", wind: Wind { from: first.turned(2 * swing), force: :gale } },
  ]
}

fn invite(edit rng: Rng) -> List<Camper> {
  var shapes = rng.sample(small_shapes, small_shapes.size)

  // The bell tents come on Friday and Saturday, since by Sunday there's seldom room for one.
  for day in 0..2 {
    shapes.insert(day * arrivals_per_day + rng.below(arrivals_per_day), :bell)
  }

  invited = rng.sample(names, shapes.size)
  List.filled_by(shapes.size, i => Camper {
    name: invited[i],
    shape: shapes[i],
    hue: hues[i % hues.size],
  })
}
