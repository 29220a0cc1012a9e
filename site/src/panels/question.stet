// What's asked before a dinner that's under way is thrown away.
import widgets/dialog
import ../commands { Restart }
import ../marks { time_of }
import ../session { answer }

pub view Question(restart: Restart) {
  <dialog.AlertDialog class="question" aria-labelledby="question" on.close={answer(:keep_cooking)}>
    <h2 id="question">
      if restart is :cook_on(mark) {
        "Throw away everything after {time_of(mark)}?"
      } else {
        "Throw this dinner away?"
      }
    </h2>
    <footer>
      <button class="primary" autofocus on.click={answer(:keep_cooking)}>"Keep cooking"</button>
      <button class="danger" on.click={answer(:throw_away)}>"Throw it away"</button>
    </footer>
  </dialog.AlertDialog>
}
