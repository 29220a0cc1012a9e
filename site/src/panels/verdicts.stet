// What the camper makes of each piece of dinner, as it's sliced open.
import icons { Icon }
import ../marks { ticks_per_mark, time_of }
import ../report { Report }
import ../rules/log { Times }
import ../rules/serving { Serving }
import ../session { send }

pub view Verdicts(report: Report, opened: Size) {
  <ul class="verdicts" aria-label="Dinner">
    for number, serving in report.dinner key number {
      <li>
        if number < opened {
          <Verdict serving={serving} times={report.times[number]}/>
        }
      </li>
    }
  </ul>
  <div class="toolbar">
    <button on.click={send(:start(report.afternoon))}>
      <Icon name={icons.rotate_ccw}/>"Cook this one"
    </button>
    <button on.click={send(:start(report.afternoon.next()))}>
      "Next afternoon"<Icon name={icons.arrow_right}/>
    </button>
  </div>
}

view Verdict(serving: Serving, times: Times) {
  verdict = serving.verdict()

  <span class="stars" role="img" aria-label="{verdict.stars} of 3 stars">
    "{"★".repeat(verdict.stars)}{"☆".repeat(3 - verdict.stars)}"
  </span>
  <strong>{verdict.words}</strong>
  <small>"{serving.raw_percent}% raw, {serving.burnt_percent}% burnt, {serving.celsius} °C"</small>
  <div class="times">
    if times.cooked_by is some(mark) {
      <Time words="Cooked through by" mark={mark}/>
    } else {
      <span>"Never cooked through"</span>
    }
    if times.burnt_by is some(mark) { <Time words="Burnt by" mark={mark}/> }
    if times.cold_from is some(mark) { <Time words="Cold from" mark={mark}/> }
  </div>
}

// It goes to the mark before, when there was still time to do something about it.
view Time(words: Str, mark: Size) {
  <button class="link" on.click={send(:look_near((mark - 1) * ticks_per_mark))}>
    "{words} {time_of(mark)}"
  </button>
}
