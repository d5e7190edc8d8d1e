// The ways to an exit over some open squares.
import ./grid { Square }
import ./reach

// A route goes from square to square, never diagonally, and ends at the exit.
pub spec fn is_route(route: [Square], open: [Square], exit: Square) -> Bool {
  route.size > 0
    and route[route.size - 1] == exit
    and every square in route { open.has(square) }
    and every i in 1..route.size { route[i].is_beside(route[i - 1]) }
}

// `steps` has each open square's distance from the exit, or none if it's cut off.
pub type Roads { pub readonly open: List<Square>, pub readonly exit: Square, steps: List<Size?> }
  claim @steps.size == @open.size
  claim every i in 0..@open.size { (@steps[i] == 0) == (@open[i] == @exit) }
  claim every i in 0..@open.size {
    every j in 0..@open.size {
      if @steps[i] is not none and @open[i].is_beside(@open[j]) { @steps[j] is not none }
    }
  }
  claim every j in 0..@open.size {
    if @steps[j] is some(n) and n > 0 {
      any i in 0..@open.size { @steps[i] == n - 1 and @open[i].is_beside(@open[j]) }
    }
  }

pub fn Roads.new(take open: List<Square>, exit: Square) -> Roads {
  claim result.open == old open and result.exit == exit

  steps = reach.distances(open.size, i => open[i] == exit, (i, j) => open[i].is_beside(open[j]))
  Roads { open, exit, steps }
}

// The open squares that aren't cut off from the exit.
pub fn Roads.connected(self) -> List<Square> {
  var squares = List<Square>()
  for i, square in @open {
    if @steps[i] is not none { squares.push(square) }
  }

  squares
}

// Finds a shortest route that begins beside one of `ends`.
pub fn Roads.route_from(self, ends: [Square]) -> List<Square>? {
  claim if result is some(route) {
    is_route(route, @open, @exit) and any end in ends { route[0].is_beside(end) }
  }

  claim if result is none {
    every route: List<Square> {
      if is_route(route, @open, @exit) {
        not any end in ends { route[0].is_beside(end) }
      }
    }
  }

  start = @nearest_beside(ends) else {
    prove every route: List<Square> {
      if is_route(route, @open, @exit) { @is_connected(route[0]) }
    } by {
      @no_route_is_missed(route)
    }

    return none
  }

  @downhill_from(start)
}

fn Roads.nearest_beside(self, ends: [Square]) -> Int? {
  claim if result is some(i) {
    0 <= i < @open.size and @steps[i] is not none and any end in ends { @open[i].is_beside(end) }
  }

  claim if result is none {
    every i in 0..@open.size {
      @steps[i] is none or not any end in ends { @open[i].is_beside(end) }
    }
  }

  List
    .filled_by(@open.size, i => i)
    .filter(i => @steps[i] is not none and ends.any(end => @open[i].is_beside(end)))
    .min_by(i => @steps[i] else panic("only connected squares are left"))
}

fn Roads.downhill_from(self, start: Int) -> List<Square> {
  proved require 0 <= start < @open.size and @steps[start] is not none
  claim is_route(result, @open, @exit) and result[0] == @open[start]

  here = @open[start]
  steps = @steps[start] else panic("the start is connected")
  if steps == 0 { return [here] }
  for next in 0..@open.size {
    if @steps[next] == steps - 1 and @open[next].is_beside(here) {
      return [here] + @downhill_from(next)
    }
  }

  panic("every connected square has a neighbor that's nearer the exit")
}

spec fn Roads.is_connected(self, square: Square) -> Bool {
  any i in 0..@open.size { @open[i] == square and @steps[i] is not none }
}

proof fn Roads.no_route_is_missed(self, route: [Square]) {
  require is_route(route, @open, @exit)
  claim @is_connected(route[0])

  if route.size > 1 { @no_route_is_missed(route[1..]) }
}
