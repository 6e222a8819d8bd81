// The keyboard's shortcuts.
import widgets/shortcuts { Command }
import ./game
import ./layer { Layer }
import ./names { bare_hands }

pub type Shortcut = speak_as(Layer) | say | take_back | hint

// The labels mark the puppets, for `wording.narrate`.
pub const commands: List<Command<Shortcut>> = [
  Command { id: :speak_as(:pantry), label: "[The Mouse]", keys: "1" },
  Command { id: :speak_as(:wood), label: "[The Fox]", keys: "2" },
  Command { id: :speak_as(:room), label: bare_hands, keys: "3" },
  Command { id: :say, label: "Say it", keys: "s" },
  Command { id: :take_back, label: "Take it back", keys: "u" },
  Command { id: :hint, label: "Ask the smaller puppet", keys: "h" },
]

var listener = shortcuts.Listener()

pub fn press(event: KeyEvent) {
  if game.day == :monday { return }
  shortcut = @listener.press(event, commands) else return

  // A key that's held down would otherwise take back the whole evening, and there's no redo.
  if event.repeat { return }
  match shortcut {
    :speak_as(voice) => game.choose_voice(voice)
    :say => game.say()
    :take_back => game.take_back()
    :hint => game.ask_the_mouse()
  }
}
