import widgets/tabs
import ./views/banner { Banner }
import ./views/coverage_screen { CoverageScreen }
import ./views/retests_screen { RetestsScreen }
import ./views/screens { Screen }

view Page() {
  <div>
    <Banner/>
    <main class="page-width">
      <tabs.Tabs
        id="screens"
        class="steps"
        aria-label="Steps"
        items={Screen.all}
        selected={screens.current}
        on.select={screens.show(value)}
      >
        view label(screen) { {screen.title} }
      </tabs.Tabs>
      <tabs.Panel id="screens">
        match screens.current {
          :coverage => <CoverageScreen/>
          :retests => <RetestsScreen/>
        }
      </tabs.Panel>
    </main>
  </div>
}
