// Playing by the keyboard, while the picture has the focus.
import widgets/shortcuts { Command, Listener }
import ./aim
import ./grid { Cell, Step }
import ./pebble { Stance }

pub type Order = nudge(Step) | stand(Stance) | throw

pub const commands: List<Command<Order>> = [
  Command { id: :nudge(Step { x: -1, y: 0 }), label: "Aim left", keys: "left" },
  Command { id: :nudge(Step { x: 1, y: 0 }), label: "Aim right", keys: "right" },
  Command { id: :nudge(Step { x: 0, y: -1 }), label: "Aim farther", keys: "up" },
  Command { id: :nudge(Step { x: 0, y: 1 }), label: "Aim nearer", keys: "down" },
  Command { id: :stand(:left), label: "Stand on the left", keys: "1" },
  Command { id: :stand(:middle), label: "Stand in the middle", keys: "2" },
  Command { id: :stand(:right), label: "Stand on the right", keys: "3" },
  Command { id: :throw, label: "Throw", keys: "space" },
]

const first_aim = Cell { x: 0, y: 13 }

var listener = Listener()

pub fn press(event: KeyEvent) {
  order = @listener.press(event, commands) else return
  match (order, aim.target) {
    (:stand(stance), _) => aim.stand_at(stance)
    (_, none) => aim.point_at(:cell(first_aim))
    (:nudge(step), some(target)) => {
      next = target.plus(step)
      if next.is_in_box() { aim.point_at(:cell(next)) }
    }

    // A key that's held down would otherwise use up every pebble.
    (:throw, some(_)) => if not event.repeat { aim.throw() }
  }
}
