import ./field { Field, Tree }
import ./geometry { Point }
import ./site { Site }
import ./tents { Placement, Tent }

fn stars(pull: Size, ropes: Size) -> Int { Review { hold: 8, pull, ropes, length: 0 }.stars() }

test "flapping costs two stars, and being blown flat costs them all" {
  expect [0, 4, 5, 8, 9].map(pull => stars(pull, 0)) == [5, 5, 3, 3, 0]
}

test "each rope costs a star, but a tent that stands keeps one" {
  expect [1, 2, 4, 9].map(ropes => stars(0, ropes)) == [4, 3, 1, 1]
  expect [1, 2, 3].map(ropes => stars(8, ropes)) == [2, 1, 1]
}

test "two pyramids in a row share pegs, and the second is sheltered" {
  field = Field(Point(105, 195), trees: [Tree(Point(210, 70))])
  tents = [10, 16].map(column => Tent(:pyramid, Placement { column, row: 10 }))
  reviews = review_all(Camp(Site { field, tents }), Wind { from: :west, force: :gale })
  expect reviews.map(review => review.hold) == [2 + 3 + 3 + 2, 3 + 6 + 2 + 3]
  expect reviews.map(review => review.pull) == [12, 3]
  expect total_stars(reviews) == 5
}

test "a tree gives shelter, whichever of the three it is" {
  // The tree at (70, 100) is a cell upwind of two of the pyramid's three rows.
  var trees: List<Tree> = [Tree(Point(250, 50)), Tree(Point(250, 150))]
  trees.insert(each(0..3), Tree(Point(70, 100)))
  tent = Tent(:pyramid, Placement { column: 10, row: 10 })
  camp = Camp(Site { field: Field(Point(105, 195), trees: trees), tents: [tent] })
  expect review_all(camp, Wind { from: :west, force: :gale })[0].pull == (1 + 1 + 10) * 4 / 10
}

test "a tent that's blown flat still shelters a neighbor and shares its pegs, even if it came later" {
  tents = [16, 10].map(column => Tent(:pyramid, Placement { column, row: 10 }))
  camp = Camp(Site { field: Field(Point(105, 195)), tents })
  reviews = review_all(camp, Wind { from: :west, force: :gale })
  expect reviews[1].sleep() == :flattened
  expect (reviews[0].pull, reviews[0].hold) == (3, 3 + 2 + 2 + 3)
}
