// Says what has just changed, and offers to take it back.
import ../move

pub view News() {
  <p class="news">
    <span role="status">{move.news}</span>
    if not move.news.is_empty() {
      <button class="link" on.click={move.undo_step()}>"Undo that"</button>
    }
  </p>
}
