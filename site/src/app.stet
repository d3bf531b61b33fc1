import ./views/banner { Banner }
import ./views/matrix { Matrix }

view Page() {
  <div>
    <Banner/>
    <main class="page-width"><Matrix/></main>
  </div>
}
