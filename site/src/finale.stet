// What the panel shows once the weekend is over.
import ./actions
import ./play
import ./rules/festival { arrivals_per_day }
import ./rules/reviews { most_stars }

// Friday's campers review three nights, Saturday's two and Sunday's one.
const perfect_score = most_stars * arrivals_per_day * (3 + 2 + 1)

// Pitching at random earns about 80 stars, and a greedy search about 145.
table Rank | stars: Int | title: Str {
  tangle   | 0          | "A glorious tangle"
  muddle   | 90         | "A cheerful muddle"
  decent   | 115        | "A well-pegged weekend"
  cozy     | 140        | "The coziest field around"
  legend   | 160        | "A festival legend"
}

fn rank_for(stars: Int) -> Rank {
  Rank.all.last_where(rank => rank.stars <= stars) else :tangle
}

expect [0, 89, 90, 159, 160].map(rank_for) == [:tangle, :tangle, :muddle, :cozy, :legend]

pub view Finale() {
  stars = play.current.stars()

  <hgroup class="finale">
    <p>"{stars} of {perfect_score} stars in all"</p>
    <h2>{rank_for(stars).title}</h2>
  </hgroup>
  <p class="muted">
    if play.best is some(best) { "Your best on this field is {best}. " }
    if Rank.all.first_where(rank => rank.stars > stars) is some(next) {
      "The next title takes {next.stars}."
    }
  </p>
  <div class="buttons">
    <button
      class="primary"
      on.click={actions.start_weekend(play.field_number % festival.field_count + 1)}
    >
      "Next field"
    </button>
    <button on.click={actions.start_weekend(play.field_number)}>"Try again"</button>
  </div>
}
