// The page: the picture, and the panels that lie over it.
import browser
import shading { Vec2, vec2 }
import widgets/tooltips
import ./art/scene { view_for }
import ./panels/chart { Chart, Tags }
import ./panels/gauges { Gauges }
import ./panels/header { Header }
import ./panels/keys
import ./panels/past { Past }
import ./panels/question { Question }
import ./panels/timeline { Timeline }
import ./panels/toolbar { Toolbar }
import ./panels/verdicts { Verdicts }
import ./presses
import ./rules/hand { Grip }
import ./session { send }

view Page() {
  <main
    class="dark"
    class.past={session.latest?.is_looking_back else false}
    on.keydown={keys.hear(event)}
  >
    <Picture/>
    if session.latest is some(report) {
      <Header report={report}/>
      <Gauges report={report}/>
      if report.log is some(log) { <Chart log={log} afternoon={report.afternoon}/> }
      <footer>
        if report.is_looking_back {
          <Past report={report}/>
        } else if report.opened is some(opened) {
          <Verdicts report={report} opened={opened}/>
        } else {
          <p class="words" role="status">{report.words}</p>
          <Toolbar report={report}/>
        }
        <Timeline report={report}/>
      </footer>
    }
    if session.has_gpu == false {
      <p role="alert">"This page needs a browser that has WebGPU."</p>
    }
    if session.shows_help { <keys.Help/> }
    if session.asked_for is some(restart) { <Question restart={restart}/> }
    <tooltips.Tooltips/>
  </main>
}

view Picture() {
  var hovering: PointerEvent? = none

  fn point(event: PointerEvent) {
    @hovering = event
    send(:point(point_of(event)))
  }

  <canvas
    role="img"
    aria-label="A camp by a lake, where a satellite dish lined with foil throws sunlight on dinner."
    class={cursor_for(session.latest?.within_reach else :focus)}
    on.mount={
      session.show_on(element)
      presses.watch_list()
    }
    on.pointerdown={
      if not presses.begin(event) { return }
      point(event)
      send(:press)
    }
    on.pointermove={if presses.is_followed(event) { point(event) }}
    on.pointerleave={
      @hovering = none
      send(:leave)
    }
    on.pointerup={if presses.end(event) { send(:end_press(:lifted)) }}
    on.pointercancel={if presses.end(event) { send(:end_press(:interrupted)) }}
  ></canvas>
  if session.latest?.log is some(log) { <Tags log={log}/> }
  if session.latest?.probe is some(reading) {
    if session.latest?.keyed_hand is some(at) {
      <div class="probe keyed" style.left="{F64(at.x) * 100.0}%" style.top="{F64(at.y) * 100.0}%">
        {reading}
      </div>
    } else if @hovering is some(hovering) {
      <div class="probe" style.left="{hovering.x}px" style.top="{hovering.y}px">{reading}</div>
    }
  }
}

fn point_of(event: PointerEvent) -> Vec2 {
  window_size = vec2(F32(max(event.width, 1.0)), F32(max(event.height, 1.0)))
  camera = view_for(window_size)
  camera.top_left + camera.size * vec2(F32(event.x), F32(event.y)) / window_size
}

fn cursor_for(grip: Grip) -> Literal {
  if grip is :piece(_, _) | :rim(_) { "grabbing" } else { "aiming" }
}
