// The draft, and what the builder can do to it.
import storage
import extra/undo as steps
import ./building/draft { Draft, Scope }
import ./building/homemade { Homemade }
import ./building/layout { Edit, Layout }
import ./puzzles/level { Level }
import ./rules/car { Car }
import ./rules/game { Game }
import ./rules/grid { Square }
import ./rules/landing

pub table Tool | label: Str      | caption: Str | length: Int | is_vertical: Bool {
  lamppost     | "Lamppost"      | "Lamppost"   | 0           | false
  small_car    | "Car, 1 square" | "1 square"   | 1           | false
  two_across   | "Car, 2 across" | "2 across"   | 2           | false
  two_down     | "Car, 2 down"   | "2 down"     | 2           | true
  three_across | "Car, 3 across" | "3 across"   | 3           | false
  three_down   | "Car, 3 down"   | "3 down"     | 3           | true
  move         | "Move"          | "Move"       | 0           | false
  remove       | "Remove"        | "Remove"     | 0           | false
}

live stored = storage.slot("draft", Draft().written(), on.outside_change: follow_other_tab())

pub live current = Draft.read(@stored.value) else Draft()

// What the draft is to become. Undoing a step has the same scope as making it.
data Step { name: Text, layout: Layout, scope: Scope }

var history = steps.History<Step>.new()
pub live can_undo = @history.can_undo()

// Whether the latest edit was to the name. A run of those is undone as one.
var is_renaming = false

pub var tool = Tool.lamppost

// The square of the thing that Move has picked up.
pub var held: Square? = none

// Why the last thing that the builder tried was refused.
pub var refusal: Text? = none

// Forgets whatever the builder was in the middle of.
pub fn settle() {
  @held = none
  @refusal = none
  @is_renaming = false
}

// Undo mustn't wipe out what another tab has done.
fn follow_other_tab() {
  settle()
  @history.clear()
}

fn step_back_to_now(scope: Scope) -> Step {
  Step { name: @current.name, layout: @current.layout, scope }
}

fn store(name: Str, layout: Layout, scope: Scope) {
  var changed = copy @current
  changed.change(name, layout, scope)
  @stored.set(changed.written())
}

fn make_step(name: Str, layout: Layout, scope: Scope) {
  settle()
  if name == @current.name and layout == @current.layout { return }
  @history.record(step_back_to_now(scope))
  store(name, layout, scope)
}

pub fn apply(change: Edit) {
  edited = @current.layout.edited(change) catch misfit {
    @refusal = misfit.reason
    return
  }

  make_step(copy @current.name, edited, :one_edit)
}

pub fn rename(name: Str) {
  if not @is_renaming { @history.record(step_back_to_now(:one_edit)) }
  settle()
  @is_renaming = true
  store(name, copy @current.layout, :one_edit)
}

pub fn reset() { make_step(Draft().name, Draft().layout, :whole_lot) }

pub fn copy_from(level: Level) {
  puzzle = level.puzzle
  copied = Layout(puzzle.ship, puzzle.lot.ground, puzzle.lot.cars) catch _ {
    panic("every lot fits the workshop")
  }

  make_step(level.title, copied, :whole_lot)
}

pub fn undo() {
  settle()
  var earlier = step_back_to_now(:whole_lot)
  if @history.undo(edit earlier) { store(earlier.name, earlier.layout, earlier.scope) }
}

pub fn record(flight: Game) {
  var flown = copy @current
  flown.record(flight)
  @stored.set(flown.written())
}

// Gives the draft as a lot that can be saved, or else sets `refusal`.
pub fn finish() -> Homemade? {
  Homemade(@current.name, @current.layout, @current.landing) catch flaw {
    @refusal = flaw.reason
    return none
  }
}

pub fn choose(chosen: Tool) {
  settle()
  @tool = chosen
}

pub fn use_tool(square: Square) {
  match @tool {
    :lamppost => apply(:add_lamppost(square))
    :remove => apply(:remove(square))
    :move => if @held is some(from) { apply(:move(from, square)) } else { pick_up(square) }
    else =>
      apply(:add_car(Car { first: square, length: @tool.length, is_vertical: @tool.is_vertical }))
  }
}

fn pick_up(square: Square) {
  settle()
  if not landing.is_empty(@current.layout.lot, square) { @held = square }
}
