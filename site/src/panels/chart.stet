// The cook's log as a chart: each food's heart and hottest cell, all through the afternoon.
import ../marks { ticks_per_mark }
import ../report { Log }
import ../rules/afternoon { Afternoon }
import ../rules/log { Entry }
import ../rules/weather { day_ticks }
import ./timeline { CloudySpells }

// The range from the air's temperature to boiling gets this percent of the height.
const below_boiling = 64.0

pub view Chart(log: Log, afternoon: Afternoon) {
  <figure class="log" aria-label="Cook's log">
    <ul>
      for number, entries in log.foods key number {
        entry = entries[log.mark]
        <li class="food-{number}">
          <b>{entry.serving.kind.label}</b>
          <span class="heart">"heart {entry.heart} °C"</span>
          <span class="hottest">"hottest {entry.hottest} °C"</span>
        </li>
      }
    </ul>
    <div
      class="plot"
      role="img"
      aria-label="Each food's heart and hottest cell, at every mark so far"
    >
      <div class="sunny"><CloudySpells forecast={afternoon.weather()}/><span>"sun"</span></div>
      for celsius in [20, 40, 60, 80, 100, 200, 400] {
        <div class="level" class.boiling={celsius == 100} style.top="{y_of(celsius)}%">
          <span>
            if celsius == 100 { "100 °C" } else { "{celsius}" }
          </span>
        </div>
      }
      <svg viewBox="0 0 100 100" preserveAspectRatio="none">
        <line class="mark" x1={x_of(log.mark)} x2={x_of(log.mark)} y1="0" y2="100"/>
        for number, entries in log.foods key number {
          <g class="food-{number}">
            <Line part="hottest" degrees={entries.map(entry => entry.hottest)} mark={log.mark}/>
            <Line part="heart" degrees={entries.map(entry => entry.heart)} mark={log.mark}/>
          </g>
        }
      </svg>
      <div class="hours">
        for hour in ["2", "3 pm", "4 pm", "5 pm", "6 pm", "7"] { <span>{hour}</span> }
      </div>
    </div>
  </figure>
}

// Tags each food in the scene with the color of its line.
pub view Tags(log: Log) {
  for number, at in log.tags key number {
    <i
      class="food-tag food-{number}"
      style.left="{F64(at.x) * 100.0}%"
      style.top="{F64(at.y) * 100.0}%"
    ></i>
  }
}

// The dot is a line with no length, since a circle would be stretched along with the chart.
view Line(part: Literal, degrees: List<Int>, mark: Size) {
  points = List.filled_by(degrees.size, at => "{x_of(at)},{y_of(degrees[at])}")
  (x, y) = (x_of(mark), y_of(degrees[mark]))

  <polyline class={part} points={points.join(" ")}/>
  <line class="dot" x1={x} x2={x} y1={y} y2={y}/>
}

// These two are percents, from the left and from the top.
fn x_of(mark: Int) -> F64 {
  to_tenths(F64(mark * ticks_per_mark) * 100.0 / F64(day_ticks))
}

// The scale is even up to boiling, and ever tighter above it, so no scorched skin can run off the
// top or squash the rest.
fn y_of(celsius: Int) -> F64 {
  to_tenths(
    if celsius <= 100 {
      100.0 - below_boiling * F64(celsius - 20) / 80.0
    } else {
      (100.0 - below_boiling) * 100.0 / F64(celsius)
    }
  )
}

fn to_tenths(percent: F64) -> F64 { (percent * 10.0).round() / 10.0 }
