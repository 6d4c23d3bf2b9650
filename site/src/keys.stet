// The whole game can be played from the keyboard.
import widgets/shortcuts { Command, Keys }
import ./game
import ./hands
import ./hints
import ./listening
import ./picks
import ./rules/memory { Source }
import ./rules/panel { slide_step, turn_step }
import ./rules/room { Spot }
import ./strip_switch

pub type Order =
  | compare(Spot)
  | click(Source)
  | step(Int)
  | take_out(Int)
  | slide(Int, Int)
  | turn(Int)
  | put_away
  | cancel_move
  | undo
  | redo
  | toggle_strip
  | toggle_repeat
  | hint

fn command(id: Order, label: Str, keys: Keys) -> Command<Order> { Command { id, label, keys } }

const general: List<Command<Order>> = [
  command(:compare(:a), "Both rooms from A", "a"),
  command(:compare(:b), "Both rooms from B", "b"),
  command(:compare(:c), "Both rooms from C", "c"),
  command(:click(:hidden), "Click in the dark room", "d"),
  command(:click(:yours), "Click in your room", "y"),
  command(:click(:together), "Both rooms together", "t"),
  command(:step(-1), "Earlier echo", ","),
  command(:step(1), "Later echo", "."),
  command(:toggle_repeat, "Repeat", "r"),
  command(:toggle_strip, "Echo strip", "s"),
  command(:hint, "Hint", "h"),
  command(:undo, "Undo", "mod+z"),
  command(:redo, "Redo", "mod+shift+z"),
]

const for_chosen_panel: List<Command<Order>> = [
  command(:slide(0, -slide_step), "Slide up", "up"),
  command(:slide(0, slide_step), "Slide down", "down"),
  command(:slide(-slide_step, 0), "Slide left", "left"),
  command(:slide(slide_step, 0), "Slide right", "right"),
  command(:turn(-turn_step), "Turn left", "q"),
  command(:turn(turn_step), "Turn right", "e"),
  command(:put_away, "Put away", "backspace"),
]

const digits: List<Keys> = ["1", "2", "3", "4", "5", "6"]

live for_rack =
  List.filled_by(game.room.panels.size, i => command(:take_out(i), "Take panel {i + 1}", digits[i]))

pub live all_commands = general + @for_rack + for_chosen_panel

// The arrows still scroll the page while there's no panel for them to move.
live commands = general
  + @for_rack
  + (if hands.chosen_panel is none { [] } else { for_chosen_panel })
  + (if hands.is_mid_move { [command(:cancel_move, "Cancel", "escape")] } else { [] })

var listener = shortcuts.Listener()

pub fn press(event: KeyEvent) {
  order = @listener.press(event, @commands) else return
  match order {
    :compare(spot) => listening.listen(spot, [:hidden, :yours])
    :click(source) => listening.listen(listening.spot, [source])
    :step(by) => picks.step(listening.spot, by)
    :take_out(index) => hands.take_out(index)
    :slide(dx, dy) => hands.nudge(event, it => it.slid(dx, dy))
    :turn(degrees) => hands.nudge(event, it => it.turned(degrees))
    :put_away => hands.put_away()
    :cancel_move => hands.call_off(:player)
    :undo => hands.undo()
    :redo => hands.redo()
    :toggle_strip => strip_switch.set(not strip_switch.is_on)
    :toggle_repeat => listening.set_repeats(not listening.repeats)
    :hint => hints.ask()
  }
}
