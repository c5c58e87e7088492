// Keep It or Let Go: a decluttering queue for someone who's moving to a smaller home.
import widgets/tooltips
import ./views/decide { Decide }

view Page() {
  <main class="flow">
    <Decide/>
    <tooltips.Tooltips/>
  </main>
}
