import site
import widgets/dialog
import widgets/shortcuts
import widgets/tabs
import widgets/toasts
import widgets/tooltips
import ./views/editors { OpenEditor }
import ./views/file_controls { UnreadableWork }
import ./workspace
import ./views/declaration_screen { DeclarationScreen }
import ./views/reports_screen { ReportsScreen }
import ./views/models_screen { ModelsScreen }
import ./views/tests_screen { TestsScreen }
import ./views/banner { Banner }
import ./views/coverage_screen { CoverageScreen }
import ./views/retests_screen { RetestsScreen }
import ./views/screens { Screen }

// The built page works from any folder of a site.
const config = site.Config { base: "./" }

type Shortcut = undo | redo

const commands = [
  shortcuts.Command { id: Shortcut.undo, label: "Undo", keys: "mod+z" },
  shortcuts.Command { id: Shortcut.redo, label: "Redo", keys: "mod+shift+z" },
]

view Page() {
  var listener = shortcuts.Listener()

  fn press(key: KeyEvent) {
    shortcut = @listener.press(key, commands) else return
    match shortcut {
      :undo => workspace.step_back()
      :redo => workspace.step_forward()
    }
  }

  <div on.keydown={press(event)}>
    <Banner/>
    <main class="page-width">
      if workspace.is_unreadable { <UnreadableWork/> }
      <tabs.Tabs
        id="screens"
        class="steps"
        aria-label="Steps"
        items={Screen.all}
        selected={screens.current}
        on.select={screens.show(value)}
      >
        view label(screen) { {screen.title} }
      </tabs.Tabs>
      <tabs.Panel id="screens">
        match screens.current {
          :models => <ModelsScreen/>
          :tests => <TestsScreen/>
          :reports => <ReportsScreen/>
          :coverage => <CoverageScreen/>
          :retests => <RetestsScreen/>
          :declaration => <DeclarationScreen/>
        }
      </tabs.Panel>
    </main>
    <OpenEditor/>
    <dialog.ConfirmDialog/>
    <toasts.ToastList/>
    <tooltips.Tooltips/>
  </div>
}
