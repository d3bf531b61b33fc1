import ./views/banner { Banner }
import ./views/coverage_screen { CoverageScreen }

view Page() {
  <div>
    <Banner/>
    <main class="page-width"><CoverageScreen/></main>
  </div>
}
