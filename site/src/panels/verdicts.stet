// What the camper makes of each piece of dinner, as it's sliced open.
import icons { Icon }
import ../report { Report }
import ../rules/serving { Serving }
import ../session { send }

pub view Verdicts(report: Report, opened: Size) {
  <ul class="verdicts" aria-label="Dinner">
    for number, serving in report.dinner key number {
      <li>
        if number < opened { <Verdict serving={serving}/> }
      </li>
    }
  </ul>
  <div class="toolbar">
    <button on.click={send(:start(report.afternoon))}>
      <Icon name={icons.rotate_ccw}/>"Cook this one"
    </button>
    <button on.click={send(:start(report.afternoon.next()))}>
      "Next afternoon"<Icon name={icons.arrow_right}/>
    </button>
  </div>
}

view Verdict(serving: Serving) {
  verdict = serving.verdict()

  <span class="stars" role="img" aria-label="{verdict.stars} of 3 stars">
    "{"★".repeat(verdict.stars)}{"☆".repeat(3 - verdict.stars)}"
  </span>
  <strong>{verdict.words}</strong>
  <small>"{serving.raw_percent}% raw, {serving.burnt_percent}% burnt, {serving.celsius} °C"</small>
}
