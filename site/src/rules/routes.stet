// The most careful way from each stance to a goal: the fewest ropes first, and then the shortest.
import ./grid { Cell, Stance, stance_count }

// One step from a stance to another nearby, and the number of ropes that it goes over.
pub data Step { from: Stance, to: Stance, ropes: Size, length: u8 }

pub type Route {
  pub readonly steps: List<Step> = [],
  pub readonly ropes: Int = 0,
  pub readonly length: Int = 0,
}
  claim @ropes == ropes_on(@steps) and @length == length_of(@steps)
  claim @ropes >= 0 and @length >= 0

spec fn ropes_on(walk: [Step]) -> Int { walk.sum(step => Int(step.ropes)) }
spec fn length_of(walk: [Step]) -> Int { walk.sum(step => Int(step.length)) }

// The walk leads from `start` to `goal` without a gap.
pub spec fn leads(start: Stance, goal: Cell, walk: [Step]) -> Bool {
  first = walk.first() else return grid.cell_of(start) == goal
  first.from == start and leads(first.to, goal, walk[1..])
}

// It also takes only steps that are allowed.
spec fn is_walk(allowed: [Step], start: Stance, goal: Cell, walk: [Step]) -> Bool {
  claim result == (leads(start, goal, walk) and every step in walk { allowed.has(step) })

  first = walk.first() else return grid.cell_of(start) == goal
  first.from == start and allowed.has(first) and is_walk(allowed, first.to, goal, walk[1..])
}

pub spec fn is_no_worse(walk: [Step], other: [Step]) -> Bool {
  ropes_on(walk) < ropes_on(other)
    or (ropes_on(walk) == ropes_on(other) and length_of(walk) <= length_of(other))
}

// The route gets there, and no walk that gets there is better. It's none only if no walk does.
pub spec fn is_best_route(allowed: [Step], start: Stance, goal: Cell, found: Route?) -> Bool {
  route = found else return every walk: List<Step> { not is_walk(allowed, start, goal, walk) }
  is_walk(allowed, start, goal, route.steps) and every walk: List<Step> {
    if is_walk(allowed, start, goal, walk) { is_no_worse(route.steps, walk) }
  }
}

pub fn Route.after(self, first: Step) -> Route {
  var steps: List<Step> = [first]
  steps.extend(@steps)
  Route { steps, ropes: first.ropes + @ropes, length: first.length + @length }
}

pub fn better(first: Route?, second: Route?) -> Route? {
  a = first else return second
  b = second else return first
  if (b.ropes, b.length) < (a.ropes, a.length) { second } else { first }
}

// Whether taking this step beats the best route that's known from where it starts.
fn is_shortcut(step: Step, routes: [Route?]) -> Bool {
  require routes.size == stance_count

  onward = routes[step.to] else return false
  known = routes[step.from] else return true
  (step.ropes + onward.ropes, step.length + onward.length) < (known.ropes, known.length)
}

// Returns a route for each stance. It takes shortcuts until none is left (Bellman-Ford).
pub fn best_routes(allowed: [Step], goal: Cell) -> List<Route?> {
  claim result.size == stance_count
  claim every start: Stance { is_best_route(allowed, start, goal, result[start]) }
  claim terminates

  var routes: List<Route?> = List.filled(stance_count, none)
  routes[grid.stance_in(goal, :north)] = Route {}
  routes[grid.stance_in(goal, :south)] = Route {}
  while allowed.any(step => is_shortcut(step, routes)) {
    invariant are_real(allowed, goal, routes)
    decreases (unreached(routes), all_ropes(routes), all_lengths(routes))

    spec before = routes
    for tried, step in allowed {
      // A pass has either made progress, or has yet to come to a shortcut.
      invariant is_progress(before, routes)
        or (routes == before
          and every passed in allowed[..tried] { not is_shortcut(passed, before) })

      if is_shortcut(step, routes) { routes[step.from] = routes[step.to]?.after(step) }
    }

    prove is_progress(before, routes)
  }

  prove every start: Stance { is_best_route(allowed, start, goal, routes[start]) } by {
    prove every walk: List<Step> {
      if is_walk(allowed, start, goal, walk) {
        routes[start] is some(route) and is_no_worse(route.steps, walk)
      }
    } by {
      no_walk_is_better(allowed, start, goal, routes, walk)
    }
  }

  routes
}

// Each shortcut lowers one of these three, and leaves those above it alone.
spec fn unreached(routes: [Route?]) -> Int { routes.count(route => route is none) }

spec fn all_ropes(routes: [Route?]) -> Int {
  claim result >= 0

  routes.sum(route => route?.ropes else 0)
}

spec fn all_lengths(routes: [Route?]) -> Int {
  claim result >= 0

  routes.sum(route => route?.length else 0)
}

spec fn is_progress(before: [Route?], after: [Route?]) -> Bool {
  (unreached(after), all_ropes(after), all_lengths(after))
    < (unreached(before), all_ropes(before), all_lengths(before))
}

// Each route that's known leads to the goal, and the goal's own are empty.
spec fn are_real(allowed: [Step], goal: Cell, routes: [Route?]) -> Bool {
  routes.size == stance_count
    and (every side: grid.Side {
      routes[grid.stance_in(goal, side)] is some(home) and home.steps.is_empty()
    })
    and every start: Stance {
      if routes[start] is some(route) { is_walk(allowed, start, goal, route.steps) }
    }
}

// Once no single step is a shortcut, no longer walk is one either.
proof fn no_walk_is_better(
  allowed: [Step],
  start: Stance,
  goal: Cell,
  routes: [Route?],
  walk: [Step],
) {
  require are_real(allowed, goal, routes)
  require every step in allowed { not is_shortcut(step, routes) }
  require is_walk(allowed, start, goal, walk)
  claim routes[start] is some(route) and is_no_worse(route.steps, walk)

  if walk.size > 0 {
    no_walk_is_better(allowed, walk[0].to, goal, routes, walk[1..])
  }
}
