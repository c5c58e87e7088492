// Keep It or Let Go: a decluttering queue for someone who's moving to a smaller home.
import widgets/tooltips
import ./views/home { Home }

view Page() {
  <main class="flow">
    <Home/>
    <tooltips.Tooltips/>
  </main>
}
