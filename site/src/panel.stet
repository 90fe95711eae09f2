// The panel beside the field: what to do now, who is waiting, and the weather.
import icons { Icon }
import ./actions
import ./hand
import ./help { ChoosingControls, Controls }
import ./nightfall { Evening, Night, Overheard }
import ./outlook
import ./play
import ./rules/camp { Obstacle }
import ./rules/festival { Camper, arrivals_per_day }
import ./rules/gear { Kind }
import ./rules/reviews { Review }
import ./rules/tents { Placement, Tent }
import ./star_row { StarRow }
import ./tray { GearTray }
import ./words

pub view Panel() {
  <aside>
    <Forecast/>
    <GearTray/>
    <section class="turn" tabindex="-1">
      match hand.holding {
        :tent(camper) => <Arrival camper={camper}/>
        :piece(kind) => <HeldPiece kind={kind}/>
        :choosing => <TakingUp/>
        :nothing => if play.current.is_dark() { <Night/> } else { <Evening/> }
      }
    </section>
    if play.current.queue().size > 1 { <Queue/> }
    if play.current.is_dark() { <Overheard/> }
  </aside>
}

view Forecast() {
  <div class="forecast" role="group" aria-label="Wind forecast">
    for index, day in play.current.festival.days {
      <button
        aria-label="{day.name}: {day.wind.force.name} from the {day.wind.from.name}"
        aria-pressed={index == outlook.day}
        disabled={not outlook.can_look_at(index)}
        on.click={outlook.look_at(index)}
      >
        <b>{day.name}</b>
        <span class="vane" style.rotate="{Int(day.wind.from) * 45}deg">
          <Icon name={icons.move_down}/>
        </span>
        <small>{day.wind.force.label}</small>
        if play.current.nights.get(index) is some(stars) { <b class="earned">"★ {stars}"</b> }
      </button>
    }
  </div>
}

view Arrival(camper: Camper) {
  <hgroup>
    <p>
      "{play.current.today().name}, arrival {play.current.arrived % arrivals_per_day + 1} of {arrivals_per_day}"
    </p>
    <h2 aria-live="polite">"{camper.name}’s {camper.shape.label}"</h2>
  </hgroup>
  <div class="prospect" role="status">
    match outlook.trial {
      :idle => <p class="hint"><TentIcon camper={camper}/>"Point at some open ground."</p>
      :refused(_, obstacle) => <Refusal obstacle={obstacle}/>
      :fits(_, _) => if outlook.verdicts.last() is some(review) { <Prospect review={review}/> }
    }
  </div>
  <div class="buttons">
    <button
      class="primary"
      disabled={outlook.trial is not :fits(_, _)}
      on.click={actions.confirm()}
    >
      "Pitch here"
    </button>
    <button on.click={actions.rotate()}><Icon name={icons.rotate_cw}/>"Rotate"</button>
  </div>
  <Controls piece={none}/>
  <button class="link small" on.click={play.make(:turn_away)}>
    "No room? Send {camper.name} away"
  </button>
}

view Refusal(obstacle: Obstacle) {
  <p class="hint"><Icon name={icons.ban}/>{words.refusal(obstacle, play.current.guests)}</p>
}

view Prospect(review: Review) {
  <dl>
    <dt>"On {outlook.forecast.name}"</dt>
    <dd><StarRow stars={review.stars()}/></dd>
    <dt>"In the wind"</dt>
    <dd>
      <b class="sleep-{review.sleep().name}">{review.sleep().label}</b>
      <small>"pull {review.pull}, hold {review.hold}"</small>
    </dd>
    <dt>"To the tap"</dt>
    <dd>
      <b class.danger={review.ropes > 0}>{words.ropes(review.ropes)}</b>
      <small>{words.meters(review.length)}</small>
    </dd>
    <dt>"Neighbors"</dt>
    <dd>
      <b class.success={outlook.standing_gain > 0} class.danger={outlook.standing_gain < 0}>
        {words.gain(outlook.standing_gain)}
      </b>
    </dd>
  </dl>
}

view HeldPiece(kind: Kind) {
  <GearTurn title="A {kind.label}" way_out="Put back" nightfall="Let night fall without it">
    <div class="buttons">
      <ConfirmGear label="Place here"/>
      <button disabled={kind == :stake} on.click={actions.rotate()}>
        <Icon name={icons.rotate_cw}/>"Rotate"
      </button>
    </div>
    <Controls piece={kind}/>
  </GearTurn>
}

view TakingUp() {
  <GearTurn title="Take up a piece" way_out="Cancel" nightfall="Leave it, and let night fall">
    <ConfirmGear label="Take it up"/>
    <ChoosingControls/>
  </GearTurn>
}

// What placing a piece and taking one up have in common. Their buttons go away with the piece, so
// they hand the focus to the field.
view GearTurn(title: Str, way_out: Str, nightfall: Str, children: view()) {
  <header class="held">
    <hgroup>
      <p>
        {
          play.current.queue().first().map(next => "{next.name} is still next")
            else "The gate is shut"
        }
      </p>
      <h2 aria-live="polite">{title}</h2>
    </hgroup>
    <button
      class="ghost small"
      on.click={
        actions.put_back()
        actions.focus_field()
      }
    >
      <Icon name={icons.x}/>{way_out}
    </button>
  </header>
  <div class="prospect" role="status">
    match outlook.trial {
      :refused(_, obstacle) => <Refusal obstacle={obstacle}/>
      :fits(:place(piece), _) => <Gain about={purpose(piece.kind)}/>
      :fits(:take_up(piece), _) => <Gain about="Without this {piece.kind.label}:"/>
      else => <p class="hint"><Icon name={icons.hand}/>"Choose a piece on the field."</p>
    }
  </div>
  children()
  if play.current.phase == :evening {
    <button class="link small" on.click={play.make(:nightfall)}>{nightfall}</button>
  }
}

view ConfirmGear(label: Str) {
  <button
    class="primary"
    disabled={outlook.trial is not :fits(_, _)}
    on.click={
      actions.confirm()
      actions.focus_field()
    }
  >
    {label}
  </button>
}

view Gain(about: Str) {
  gain = outlook.standing_gain

  <div class="hint">
    <p>{about}</p>
    <b class="gain" class.success={gain > 0} class.danger={gain < 0}>{words.gain(gain)}</b>
    <p>"The camp {words.earnings(outlook.stars, outlook.forecast.name)}"</p>
  </div>
}

table purpose(kind: Kind) -> Str {
  :stake     => "A strong anchor for three ropes, in any soil."
  :board     => "Keeps ropes off a path."
  :windbreak => "Stops the wind, but also ropes and walkers."
}

view Queue() {
  <section class="queue">
    <h3>"Waiting at the gate"</h3>
    <ol>
      for camper in play.current.queue()[1..] { <li><TentIcon camper={camper}/>{camper.name}</li> }
    </ol>
  </section>
}

view TentIcon(camper: Camper) {
  outline = Tent(camper.shape, Placement { column: 0, row: 0 }).outline
  (corners, center) = (outline.corners, outline.center())

  <svg
    class="tent"
    viewBox="{center.x - 36} {center.y - 36} 72 72"
    role="img"
    aria-label={camper.shape.label}
  >
    for index, corner in corners key index {
      next = corners[(index + 1) % corners.size]
      lightness = 58 - (corner.x + next.x + corner.y + next.y) / 5
      <polygon
        points="{corner.x},{corner.y} {next.x},{next.y} {center.x},{center.y}"
        fill="hsl({camper.hue} 68% {lightness}%)"
      />
    }
  </svg>
}
