// The camper's watch, the forecast, how fast the afternoon goes by, and the way back through it.
import icons { Icon }
import ../commands { Pace }
import ../report { Report }
import ../rules/weather { Weather, clock_text, day_ticks, passing_seconds, progress }
import ../session

pub view Timeline(report: Report) {
  <div class="timeline">
    <div
      class="segmented"
      class.idle={report.is_looking_back or report.opened is not none}
      role="group"
      aria-label="Pace"
    >
      for pace in Pace.all {
        <button
          aria-label={pace.label}
          data-tip={pace.label}
          aria-pressed={report.pace == pace}
          on.click={session.send(:set_pace(pace))}
        >
          <Icon name={icon_for(pace)}/>
        </button>
      }
    </div>
    <button data-tip="Look back" data-tip-keys="Z" on.click={session.send(:look_back)}>
      <Icon name={icons.step_back}/><span>"Look back"</span>
    </button>
    <button
      aria-label="Step forward"
      aria-disabled={not report.is_looking_back}
      data-tip="Step forward"
      data-tip-keys="X"
      on.click={session.send(:look_forward)}
    >
      <Icon name={icons.step_forward}/>
    </button>
    <span class="clock number" role="timer">{clock_text(report.seconds)}</span>
    <Forecast report={report}/>
    <Icon name={icons.utensils}/>
    <button
      aria-pressed={session.shows_heat}
      data-tip="Color every cell by its temperature."
      on.click={session.toggle_heat_view()}
    >
      <Icon name={icons.thermometer}/><span>"Heat view"</span>
    </button>
  </div>
}

view Forecast(report: Report) {
  // This is the pointer that's being dragged along the bar.
  var dragging: Int? = none

  fn let_go(event: PointerEvent) {
    if @dragging == event.id { @dragging = none }
  }

  forecast = report.afternoon.weather()
  clouds = "Clouds from {clock_text(forecast.clouds_arrive)}"

  <div
    class="forecast"
    role="img"
    tabindex="0"
    aria-label={clouds}
    data-tip="{clouds}, and sunset at 7:00 pm. Drag to look back."
    on.pointerdown={
      if event.button != 0 { return }
      @dragging = event.id
      look_under(event)
    }
    on.pointermove={if @dragging == event.id { look_under(event) }}
    on.pointerup={let_go(event)}
    on.pointercancel={let_go(event)}
  >
    <CloudySpells forecast={forecast}/>
    if report.is_looking_back {
      <b class="present" style.left="{percent_at(report.present_seconds)}%"></b>
    }
    <b class="now" style.left="{percent_at(report.seconds)}%"></b>
  </div>
}

// The cloudy spells, to lay over a strip that stands for the whole afternoon.
pub view CloudySpells(forecast: Weather) {
  <i class="front" style.left="{percent_at(forecast.clouds_arrive)}%"></i>
  for number, moment in forecast.passing key number {
    <i
      class="passing"
      style.left="{percent_at(moment - passing_seconds * 0.75)}%"
      style.width="{percent_at(passing_seconds * 1.5)}%"
    ></i>
  }
}

// A drag can go on beyond either end of the bar.
fn look_under(event: PointerEvent) {
  tick = event.x / event.width * F64(day_ticks)
  session.send(:look_near(tick.round().to_int_clamped(0, day_ticks + 1)))
}

fn percent_at(seconds: F32) -> F64 { F64(progress(seconds) * 1000.0).round() / 10.0 }

table icon_for(pace: Pace) -> icons.Drawing {
  :paused  => icons.pause
  :steady  => icons.play
  :hurried => icons.fast_forward
}
