// What the panel shows once the day's tents are up.
import icons { Icon }
import ./actions
import ./finale { Finale }
import ./outlook
import ./play
import ./rules/reviews { Sleep }
import ./spotlight
import ./star_row { StarRow }
import ./words

pub view Evening() {
  <hgroup>
    <p>"{play.current.today().name} evening"</p>
    <h2>"The gate is shut"</h2>
  </hgroup>
  <p>"As it stands, the camp {words.earnings(outlook.stars, outlook.forecast.name)}"</p>
  <button class="primary" on.click={play.make(:nightfall)}>
    <Icon name={icons.moon}/>"Let night fall"
  </button>
}

pub view Night() {
  <hgroup role="status">
    <p>"{play.current.today().name} night"</p>
    <h2>"{outlook.stars.with_noun("star", "stars")} tonight"</h2>
  </hgroup>
  <dl class="tally">
    for sleep in Sleep.all {
      <dt>{sleep.label}</dt>
      <dd class="sleep-{sleep.name}">
        {outlook.verdicts.count(review => review.sleep() == sleep)}
      </dd>
    }
    <dt>"Ropes to step over"</dt>
    <dd>{outlook.verdicts.sum(review => Int(review.ropes))}</dd>
  </dl>
  if play.current.phase == :night {
    <button class="primary" on.click={actions.wake_up()}>
      <Icon name={icons.sunrise}/>"Sleep until morning"
    </button>
  } else {
    <Finale/>
  }
}

// A word from whoever the player is pointing at, or else from the least happy camper.
pub view Overheard() {
  fewest = outlook.verdicts.map(review => review.stars()).min()
  index =
    spotlight.tent else outlook.verdicts.find_where(review => review.stars() == fewest) else return

  <figure class="overheard">
    <blockquote>"“{words.remark(outlook.verdicts[index], index + play.current.day)}”"</blockquote>
    <figcaption>
      "{outlook.guests[index].name} "<StarRow stars={outlook.verdicts[index].stars()}/>
    </figcaption>
  </figure>
  <small class="muted aside-note">
    "Point at a tent, or press an arrow key on the field, to hear from a camper and follow their route."
  </small>
}
