import site
import widgets/shortcuts
import widgets/tabs
import widgets/toasts
import ./files
import ./screens
import ./views/households_screen { HouseholdsScreen }
import ./views/kits_screen { KitsScreen }
import ./views/masthead { Masthead }
import ./views/packing_screen { PackingScreen }
import ./views/replace_dialog { ReplaceDialog }
import ./views/screen_bar { ScreenBar }
import ./views/needs_screen { NeedsScreen }
import ./views/order_screen { OrderScreen }
import ./workspace

// The built page works from any folder.
const config = site.Config { base: "./" }

type Shortcut = undo | redo

const commands = [
  shortcuts.Command { id: Shortcut.undo, label: "Undo", keys: "mod+z" },
  shortcuts.Command { id: Shortcut.redo, label: "Redo", keys: "mod+shift+z" },
]

view Page() {
  var listener = shortcuts.Listener()

  fn press(key: KeyEvent) {
    shortcut = @listener.press(key, commands) else return
    match shortcut {
      :undo => workspace.undo_change()
      :redo => workspace.redo_change()
    }
  }

  <div on.keydown={press(event)}>
    <Masthead/>
    <ScreenBar/>
    <main>
      <tabs.Panel id="screens" class="screen">
        if workspace.is_unreadable {
          <p class="alert danger" role="alert">
            "The plan that was saved in this browser couldn't be read, so this is the example."
          </p>
        }
        match screens.shown {
          :order => <OrderScreen/>
          :households => <HouseholdsScreen/>
          :needs => <NeedsScreen/>
          :kits => <KitsScreen/>
          :packing => <PackingScreen/>
        }
      </tabs.Panel>
    </main>
    if files.incoming is some(incoming) { <ReplaceDialog incoming={incoming}/> }
    <toasts.ToastList/>
  </div>
}
