// A review's stars, out of five.
import ./rules/reviews { Stars, most_stars }

pub view StarRow(stars: Stars) {
  <span class="stars" role="img" aria-label={stars.with_noun("star", "stars")}>
    {"★".repeat(stars) + "☆".repeat(most_stars - stars)}
  </span>
}
