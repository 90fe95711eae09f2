// The key under the field, and the full rules.
import icons { Icon }
import widgets/dialog { Dialog }
import widgets/shortcuts
import ./keys
import ./rules/gear { Kind }
import ./rules/rigging { Anchor, sharing_bonus }

pub view Legend() {
  <ul class="legend" aria-label="Key to the field">
    <li><b>"Strength"</b></li>
    for anchor in Anchor.all {
      <li><i class="mark-{anchor.name}"></i>"{anchor.label} {anchor.strength}"</li>
    }
    <li><i class="mark-shared"></i>"Shared peg +{sharing_bonus}"</li>
    <li class="apart"><i class="mark-shelter"></i>"Shelter"</li>
    <li><i class="mark-hazard"></i>"Rope to step over"</li>
    <li><LooseRopeMark/>"Loose rope: found no anchor, holds nothing"</li>
    <li><GearMark kind={:board}/>"Board: keeps ropes off"</li>
    <li><GearMark kind={:windbreak}/>"Windbreak: stops wind, ropes and walkers"</li>
  </ul>
}

view LooseRopeMark() {
  <svg class="mark-loose" viewBox="0 0 22 13" aria-hidden="true">
    <path d="M3 6.5q2 -7 4 0t4 0t4 0t4 0"/>
  </svg>
}

pub view GearMark(kind: Kind) { <i class="mark-{kind.name}"></i> }

// `piece` is none while a tent is in hand.
pub view Controls(piece: Kind?) {
  <small class="controls for-mouse">
    if piece is none { "Click the field to pitch." } else { "Click the field to place it." }
    if piece != :stake { " Right-click or press R to rotate." }
  </small>
  <small class="controls for-touch">
    "Drag on the field to move the {piece?.label else "tent"}."
  </small>
}

pub view ChoosingControls() {
  <small class="controls for-mouse">"Click a piece, or use the arrows and Enter."</small>
  <small class="controls for-touch">"Touch a piece to choose it."</small>
}

pub view HelpButton() {
  var is_open = false

  <button class="ghost" on.click={@is_open = true}><Icon name={icons.book_open}/>"Rules"</button>
  if @is_open {
    <Dialog aria-label="How to play" class="rules" on.close={@is_open = false}>
      <h2 tabindex="-1" autofocus>"How to play"</h2>
      <Rules/>
      <button class="primary" on.click={@is_open = false}>"Back to the field"</button>
    </Dialog>
  }
}

view Rules() {
  <p>
    "Six campers arrive each day, for three days. Tents stay where you pitch them, and each night the wind is stronger. Press a day in the forecast to see how the camp would stand up to it."
  </p>
  <div class="topics">
    <section>
      <h3>"Ropes"</h3>
      <p>
        "Each corner throws a rope outward, to the strongest free anchor within 2 m, and never through a tent. Pitch on top of a rope, and it looks for another anchor."
      </p>
      <ul class="anchors">
        for anchor in Anchor.all {
          <li>
            <i class="mark-{anchor.name}"></i>
            "{anchor.label}: strength {anchor.strength}, takes {Int(anchor.limit).with_noun("rope", "ropes")}"
          </li>
        }
        <li><i class="mark-shared"></i>"A peg that tents share: strength +{sharing_bonus}"</li>
      </ul>
      <p class="marked">
        <LooseRopeMark/>
        "A rope with no free anchor in reach hangs loose. It holds nothing, and trips nobody."
      </p>
    </section>
    <section>
      <h3>"Gear"</h3>
      <p>
        "Each day brings one of each piece, and what you don’t use is kept. Place it any time before nightfall. It takes no camper’s turn, and stays until you take it up."
      </p>
      <ul class="gear">
        <li>
          <GearMark kind={:stake}/>
          "A storm stake is a strong peg in any soil. It may not touch anything but a rope or a peg."
        </li>
        <li>
          <GearMark kind={:board}/>
          "A board keeps a path clear. No rope may touch it, except where it leaves a tent’s corner."
        </li>
        <li>
          <GearMark kind={:windbreak}/>
          "A windbreak keeps ropes off too. It gives shelter and blocks walkers as a tent does, and never falls."
        </li>
      </ul>
      <p>
        "Nothing may overlap, or wall anyone in. Every rope is thrown afresh after each piece, so gear can also do harm."
      </p>
    </section>
    <section class="taking-up">
      <h3>"Taking up gear"</h3>
      <p>
        "Any time but night, press Take up or T, and choose a piece by pointing, touch or the arrows. You see the camp without it, and the stars you’d gain or lose. Click it, or press Enter or Take it up. Escape cancels."
      </p>
      <p>
        "The piece goes back to your supply, for now or a later day, and the camp is as if it had never been placed. It’s free, has no limit and takes no camper’s turn. It’s saved, and Undo reverses it. Tents can’t be taken up."
      </p>
    </section>
    <section>
      <h3>"Wind"</h3>
      <p>
        "Each rope adds its anchor’s strength to its tent’s hold. The wind pulls on the side that faces it, but there’s shelter for 5 m behind any tent or tree, or 7 m on a diagonal."
      </p>
      <p>
        "A tent flaps if the pull is over half its hold, and is blown flat if it’s over all of it."
      </p>
    </section>
    <section>
      <h3>"Stars"</h3>
      <p>
        "Every night, each camper walks to the tap by the route with the fewest ropes, and then the shortest."
      </p>
      <p>
        "They give five stars, less one for each rope and two for flapping. A tent that stands gets at least one star, and a flat one gets none."
      </p>
    </section>
    <section class="keys">
      <h3>"Keys"</h3>
      <shortcuts.Sheet commands={keys.field_commands + keys.page_commands}/>
    </section>
  </div>
}
