// The keyboard. A number picks a friend, and an order's first letter commands them.
import widgets/shortcuts
import ./game
import ./rules/commands { Command }
import ./rules/friends { Friend }

type Shortcut = pick(Friend) | order(Command) | pause | help

pub fn key_of(command: Command) -> shortcuts.Keys { command.name[..1] }

fn in_a_round() -> List<shortcuts.Command<Shortcut>> {
  picks = Friend.all.map(friend => shortcuts.Command {
    id: Shortcut.pick(friend),
    label: friend.title,
    keys: "{Int(friend) + 1}",
  })

  orders = Command.all.map(command => shortcuts.Command {
    id: Shortcut.order(command),
    label: command.title,
    keys: key_of(command),
  })

  picks + orders + [shortcuts.Command { id: Shortcut.pause, label: "Pause", keys: "p" }]
}

live anywhere: List<shortcuts.Command<Shortcut>> = [
  shortcuts.Command { id: Shortcut.help, label: "How to play", keys: "?" },
]

live available = if game.screen is :playing { in_a_round() + @anywhere } else { @anywhere }

var listener = shortcuts.Listener()

pub fn press(event: KeyEvent) {
  // A key that's held down would flick the pause on and off.
  if event.repeat { return }

  match @listener.press(event, @available) else return {
    :pick(friend) => game.select(friend)
    :order(command) => game.command(game.selected, command)
    :pause => game.toggle_pause()
    :help => game.show_help(true)
  }
}
