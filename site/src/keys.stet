// The page's keyboard shortcuts. The chart's own keys are in controls.stet.
import widgets/shortcuts { Command }

import ./controls { Tool }
import ./game
import ./rules/realm { Courtier }

pub type Shortcut = tool(Tool) | vizier | courtier(Courtier)

const vizier_command = Command { id: Shortcut.vizier, label: "Ask the Vizier", keys: "v" }

pub live commands = tool_commands() + [vizier_command] + game.courtiers.map(courtier_command)

var listener = shortcuts.Listener()

fn tool_commands() -> List<Command<Shortcut>> {
  [
    Command { id: :tool(:trial), label: "Try", keys: "t" },
    Command { id: :tool(:map), label: "Map", keys: "m" },
    Command { id: :tool(:decree), label: "Decree", keys: "d" },
  ]
}

fn courtier_command(courtier: Courtier) -> Command<Shortcut> {
  Command {
    id: :courtier(courtier),
    label: "Place the {courtier.title}",
    keys: "{courtier.seat() + 1}",
  }
}

pub fn press(event: KeyEvent) {
  shortcut = @listener.press(event, @commands) else return
  match shortcut {
    :tool(tool) => controls.use_tool(tool)
    :vizier => game.consult()
    :courtier(courtier) => controls.choose(courtier)
  }

  Window.focus("chart")
}
