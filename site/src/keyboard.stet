// The keys. The same lists drive both the page and the help, so they can't disagree.
import widgets/shortcuts { Command }
import ./advice
import ./board
import ./drafting { Tool }
import ./piloting
import ./rules/grid { Direction }
import ./session
import ./test_flight

pub type Order = fly(Direction) | tug(Direction) | land | undo | restart | hint

pub const commands: List<Command<Order>> = [
  Command { id: :fly(:up), label: "Fly up", keys: "up" },
  Command { id: :fly(:left), label: "Fly left", keys: "left" },
  Command { id: :fly(:down), label: "Fly down", keys: "down" },
  Command { id: :fly(:right), label: "Fly right", keys: "right" },
  Command { id: :tug(:up), label: "Tug up", keys: "w" },
  Command { id: :tug(:left), label: "Tug left", keys: "a" },
  Command { id: :tug(:down), label: "Tug down", keys: "s" },
  Command { id: :tug(:right), label: "Tug right", keys: "d" },
  Command { id: :land, label: "Land", keys: "l" },
  Command { id: :undo, label: "Undo", keys: "z" },
  Command { id: :restart, label: "Restart", keys: "r" },
  Command { id: :hint, label: "Hint", keys: "h" },
]

pub type Chore = step(Direction) | choose(Tool) | undo

pub const workshop_commands: List<Command<Chore>> = list_chores()

fn list_chores() -> List<Command<Chore>> {
  var chores: List<Command<Chore>> = [Command { id: :undo, label: "Undo an edit", keys: "z" }]
  for way in Direction.all {
    chores.push(Command { id: :step(way), label: "Square {way.name}", keys: way.name })
  }

  for i, tool in Tool.all {
    chores.push(Command { id: :choose(tool), label: tool.label, keys: "{i + 1}" })
  }

  chores
}

var listener = shortcuts.Listener()

pub fn press(event: KeyEvent) {
  if session.is_building { build(event) } else { steer(event) }
}

// Only an arrow repeats. Any other key that's held a little too long would cost extra tugs, or undo
// edits that can't be redone.
fn pressed<T: Copy>(event: KeyEvent, choices: [Command<T>]) -> T? {
  chosen = @listener.press(event, choices)
  if event.repeat and not event.key.starts_with("Arrow") { none } else { chosen }
}

fn build(event: KeyEvent) {
  chore = pressed(event, workshop_commands) else return
  match chore {
    :step(direction) => board.step(direction)
    :choose(tool) => {
      drafting.choose(tool)
      board.focus()
    }
    :undo => drafting.undo()
  }
}

fn steer(event: KeyEvent) {
  order = pressed(event, commands) else return
  if session.is_reopening { return }
  if piloting.game.has_landed and order is not :restart { return }

  match order {
    :fly(direction) => piloting.fly_to(piloting.game.now.spot.step(direction))
    :tug(direction) => piloting.pull(direction)
    :land => piloting.land()
    :undo => piloting.undo()
    :restart => piloting.restart()
    :hint => if not test_flight.is_on { advice.give_hint() }
  }
}
