// Prices a tower's apartments by rules, and finds those that cost less than a worse neighbor.
import widgets/shortcuts { Command }
import widgets/tooltips { Tooltips }
import ./views/diagram { Diagram }
import ./views/summary { Summary }
import ./views/top_bar { TopBar }
import ./work

type Shortcut = undo | redo

const commands: List<Command<Shortcut>> = [
  Command { id: :undo, label: "Undo", keys: "mod+z" },
  Command { id: :redo, label: "Redo", keys: "mod+shift+z" },
]

fn run(shortcut: Shortcut) {
  match shortcut {
    :undo => work.undo_change()
    :redo => work.redo_change()
  }
}

view Page() {
  var listener = shortcuts.Listener()

  <div class="app" on.keydown={if @listener.press(event, commands) is some(id) { run(id) }}>
    <TopBar/>
    <main>
      <Summary/>
      <div class="desk">
        <section class="pane middle" aria-label="Tower"><Diagram/></section>
      </div>
    </main>
    <Tooltips/>
  </div>
}
