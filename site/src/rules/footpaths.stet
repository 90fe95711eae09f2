// The steps that a walker can take in a camp, and how many ropes each goes over.
import ./geometry { Line, Outline }
import ./grid { Cell, Heading, footing }
import ./plane { are_separated }
import ./rigging { Rope }
import ./routes { Step }

// A walker needs this much room on each side of where they stand.
const elbow_room = 2

pub fn stride(from: Cell, to: Cell) -> Line { Line { from: footing(from), to: footing(to) } }

fn is_underfoot(rope: Rope, path: Line) -> Bool { rope.line() is some(line) and path.crosses(line) }

fn has_room(solids: [Outline], path: Line) -> Bool {
  claim if result {
    every solid in solids { are_separated(solid.corners, [path.from, path.to]) }
  }

  track = path.outline()
  (start, finish) = (geometry.square(path.from, elbow_room), geometry.square(path.to, elbow_room))
  solids.all(
    solid => solid.is_clear_of(start) and solid.is_clear_of(finish) and solid.is_clear_of(track)
  )
}

// The step passes through nothing solid, and owns up to every rope that it crosses.
spec fn is_honest(solids: [Outline], ropes: [Rope], step: Step) -> Bool {
  path = stride(step.from, step.to)
  step.ropes == ropes.count(rope => is_underfoot(rope, path))
    and every solid in solids { are_separated(solid.corners, [path.from, path.to]) }
}

fn step_toward(solids: [Outline], ropes: [Rope], from: Cell, heading: Heading) -> Step? {
  claim if result is some(step) { is_honest(solids, ropes, step) }

  to = try grid.neighbor(from, heading)
  path = stride(from, to)
  if not has_room(solids, path) { return none }
  Step { from, to, ropes: ropes.count(rope => is_underfoot(rope, path)), length: heading.stride }
}

pub fn open_steps(solids: [Outline], ropes: [Rope]) -> List<Step> {
  claim every step in result { is_honest(solids, ropes, step) }

  var steps = List<Step>()
  for from in 0..grid.cell_count {
    for heading in Heading.all {
      if step_toward(solids, ropes, from, heading) is some(step) { steps.push(step) }
    }
  }

  steps
}
