// What the page says about a position.
import ./rules/grid { Square }
import ./rules/landing { Verdict }
import ./rules/lot { Lot }

pub const daily_not_loaded = "Today's lot couldn't be loaded. Try again when you're online."

pub const lot_not_stored =
  "This browser won't save that lot. You can play and share it for this visit."

pub const test_flight_message = "Show us how to land here, and you can save this lot."

pub fn describe(verdict: Verdict, caught: Int) -> Text {
  in_beam = if caught == 0 { "" } else { "{count_cars(caught)} under the hull. " }
  match verdict {
    :over_the_fence => "{in_beam}The ship hangs over the fence."
    :on_lampposts(posts) =>
      "{in_beam}{posts.size.with_noun("lamppost is", "lampposts are")} in the way."
    :on_cars(cars) => "{count_cars(cars.size)} under the hull."
    :boxes_in(cars) =>
      "The hull is clear, but {cars.size.with_noun("car", "cars")} would have no path to the exit."
    :clear => "Clear to land! Every car can reach the exit."
  }
}

fn count_cars(count: Int) -> Text { count.with_noun("car is", "cars are") }

pub fn nothing_moved(caught: Int) -> Text {
  if caught == 0 {
    "Nothing moved. There's no car under the hull."
  } else {
    "Nothing moved. Every car under the hull is blocked that way."
  }
}

// `undos` is none if Undo can't go back far enough.
pub fn no_way(undos: Int?) -> Text {
  advice: Text = match undos {
    none => "Restart"
    some(1) => "Undo a tug"
    some(count) => "Undo {count} tugs"
  }

  "Our navigator sees no way from here. {advice}, and ask again."
}

pub fn praise(tugs: Int, par: Int) -> Text {
  landed = "Landed in {tugs.with_noun("tug", "tugs")}"
  if tugs < par { return "{landed}. That beats our own navigator!" }
  if tugs == par { "{landed}, right on par." } else { "{landed}. It can be done in {par}." }
}

pub fn test_landing(tugs: Int?) -> Text {
  count = tugs else return "No test landing yet"
  "Test landing: {count.with_noun("tug", "tugs")}"
}

pub fn describe_square(lot: Lot, square: Square) -> Text {
  place = "Column {square.x + 1}, row {square.y + 1}"
  if lot.ground.lampposts.has(square) { return "{place}: lamppost" }
  car = lot.cars.first_where(parked => parked.covers(square)) else return "{place}: empty"
  if car.length == 1 { return "{place}: car, 1 square" }
  "{place}: car, {car.length} {if car.is_vertical { "down" } else { "across" }}"
}
