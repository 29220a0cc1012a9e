// What takes the place of the tools while the player looks back.
import ../report { Report }
import ../rules/weather { clock_text }
import ../session { send }

pub view Past(report: Report) {
  <p class="words" role="status">"Looking back at {clock_text(report.seconds)}"</p>
  <div class="toolbar">
    <button on.click={send(:back_to_now)}>"Back to now"</button>
    <button on.click={send(:cook_on)}>"Cook on from here"</button>
  </div>
}
