// The keyboard's way to make each move.
import widgets/shortcuts { Command }
import ./game
import ./rules/move { Move }
import ./rules/slicer { Thickness }

pub type Shortcut = play(Move) | turn_dial(Int) | move_light(Int) | taste | wrap | pause

// The help lists these, and describes the digits in one line of its own.
pub const listed: List<Command<Shortcut>> = [
  Command { id: :play(:clamp(:ham)), label: "Clamp ham", keys: "h" },
  Command { id: :play(:clamp(:bacon)), label: "Clamp bacon", keys: "b" },
  Command { id: :play(:clamp(:cheese)), label: "Clamp cheese", keys: "c" },
  Command { id: :turn_dial(-1), label: "Thinner", keys: "left" },
  Command { id: :turn_dial(1), label: "Thicker", keys: "right" },
  Command { id: :play(:run(0)), label: "Stop the slicer", keys: "0" },
  Command { id: :play(:weigh_one(0)), label: "Weigh 1, tray 1", keys: "q" },
  Command { id: :play(:weigh_one(1)), label: "Weigh 1, tray 2", keys: "w" },
  Command { id: :play(:weigh_one(2)), label: "Weigh 1, tray 3", keys: "e" },
  Command { id: :play(:weigh_all(0)), label: "Weigh all, tray 1", keys: "a" },
  Command { id: :play(:weigh_all(1)), label: "Weigh all, tray 2", keys: "s" },
  Command { id: :play(:weigh_all(2)), label: "Weigh all, tray 3", keys: "d" },
  Command { id: :play(:put_back), label: "Put a slice back", keys: "z" },
  Command { id: :move_light(1), label: "Next ticket", keys: "n" },
  Command { id: :move_light(-1), label: "Previous ticket", keys: "shift+n" },
  Command { id: :taste, label: "Give a taste", keys: "t" },
  Command { id: :wrap, label: "Wrap", keys: "f" },
  Command { id: :pause, label: "Take a break", keys: "p" },
]

pub const commands = listed + List.filled_by(9, index => digit(index + 1))

fn digit(count: Int) -> Command<Shortcut> {
  Command { id: :play(:run(count)), label: "Cut {count}", keys: "{count}" }
}

pub fn run(shortcut: Shortcut) {
  match shortcut {
    :play(move) => game.play(move)
    :turn_dial(step) =>
      game.play(:set_dial(Thickness.of(game.shop.slicer.thickness + step) else return))
    :move_light(step) => move_light(step)
    :taste => game.play(:give_taste(game.lit?.number else return))
    :wrap => game.play(:wrap(game.recipient?.number else return))
    :pause => game.pause()
  }
}

fn move_light(step: Int) {
  position = game.waiting.find_where(other => other.number == game.lit?.number) else return
  number = game.waiting[(position + step).floor_mod(game.waiting.size)].number
  game.light(number)
  Window.scroll_into_view("customer-{number}")
}
