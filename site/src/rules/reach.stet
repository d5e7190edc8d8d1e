// One search serves three rules: which cars are stuck, which are shunted, and which squares have a
// way to the exit.

// Items are numbered from 0 to `count`. For each, this gives the number of links that it takes to
// get there from a start, or none if no chain of links does.
pub fn distances(
  count: Size,
  is_start: pure fn(Int) -> Bool,
  leads_to: pure fn(Int, Int) -> Bool,
) -> List<Size?> {
  claim result.size == count
  claim every i in 0..count { (result[i] == 0) == is_start(i) }

  // Nothing is missed.
  claim every from in 0..count {
    every to in 0..count {
      if result[from] is not none and leads_to(from, to) { result[to] is not none }
    }
  }

  // Nothing is made up, since each item that's reached has a link from one that's nearer a start.
  claim every to in 0..count {
    if result[to] is some(steps) and steps > 0 {
      any from in 0..count { result[from] == steps - 1 and leads_to(from, to) }
    }
  }

  var found: List<Size?> = List.filled_by(count, i => if is_start(i) { some(0) } else { none })
  var steps: Size = 0
  while found.has(steps) {
    invariant found.size == count
    invariant every i in 0..count { (found[i] == 0) == is_start(i) }
    invariant every i in 0..count {
      if found[i] is some(n) { n <= steps }
    }

    invariant every from in 0..count {
      every to in 0..count {
        if found[from] is some(n) and n < steps and leads_to(from, to) { found[to] is not none }
      }
    }

    invariant every to in 0..count {
      if found[to] is some(n) and n > 0 {
        any from in 0..count { found[from] == n - 1 and leads_to(from, to) }
      }
    }

    found = one_link_further(found, steps, leads_to)
    steps += 1
  }

  found
}

fn one_link_further(
  found: [Size?],
  steps: Size,
  leads_to: pure fn(Int, Int) -> Bool,
) -> List<Size?> {
  claim result.size == found.size
  claim every to in 0..found.size {
    if found[to] is none
        and any from in 0..found.size { found[from] == steps and leads_to(from, to) } {
      result[to] == steps + 1
    } else {
      result[to] == found[to]
    }
  }

  frontier = List.filled_by(found.size, i => i).filter(i => found[i] == steps)
  List.filled_by(found.size, to => {
    is_next = found[to] is none and frontier.any(from => leads_to(from, to))
    if is_next { some(steps + 1) } else { found[to] }
  })
}
