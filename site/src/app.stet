// The page: the picture, and the panels that lie over it.
import browser
import shading { Vec2, vec2 }
import widgets/tooltips
import ./art/scene { view_for }
import ./panels/chart { Chart, Tags }
import ./panels/gauges { Gauges }
import ./panels/header { Header }
import ./panels/keys
import ./panels/past { Past }
import ./panels/question { Question }
import ./panels/timeline { Timeline }
import ./panels/toolbar { Toolbar }
import ./panels/verdicts { Verdicts }
import ./rules/hand { Grip }
import ./session { send }
import ./world { Command }

view Page() {
  <main
    class="dark"
    class.past={session.latest?.is_looking_back else false}
    on.keydown={keys.hear(event)}
  >
    <Picture/>
    if session.latest is some(report) {
      <Header report={report}/>
      <Gauges report={report}/>
      if report.log is some(log) { <Chart log={log} afternoon={report.afternoon}/> }
      <footer>
        if report.is_looking_back {
          <Past report={report}/>
        } else if report.opened is some(opened) {
          <Verdicts report={report} opened={opened}/>
        } else {
          <p class="words" role="status">{report.words}</p>
          <Toolbar report={report}/>
        }
        <Timeline report={report}/>
      </footer>
    }
    if session.has_gpu == false {
      <p role="alert">"This page needs a browser that has WebGPU."</p>
    }
    if session.shows_help { <keys.Help/> }
    if session.asked_for is some(restart) { <Question restart={restart}/> }
    <tooltips.Tooltips/>
  </main>
}

view Picture() {
  // A second finger would snatch what the first is holding, so only the first counts.
  var pressing: Int? = none
  var hovering: PointerEvent? = none

  // The camp hears nothing of a press that closes the list of afternoons, until it's over.
  var is_closing_list = false
  var was_list_open_at_press = false

  // The list has gone by the time that a press reaches the canvas. The window's first capturing
  // listener hears it before all others, so this one is added just once, before there's any list.
  fn watch_presses() {
    window.on_pointerdown(_ => @was_list_open_at_press = header.is_list_drawn(), capture: true)
  }

  fn point(event: PointerEvent) {
    @hovering = event
    send(:point(point_of(event)))
  }

  fn end_press(event: PointerEvent, command: Command) {
    if @pressing != event.id { return }
    @pressing = none
    if @is_closing_list { @is_closing_list = false } else { send(command) }
  }

  <canvas
    role="img"
    aria-label="A camp by a lake, where a satellite dish lined with foil throws sunlight on dinner."
    class={cursor_for(session.latest?.within_reach else :focus)}
    on.mount={
      session.show_on(element)
      watch_presses()
    }
    on.pointerdown={
      if event.button != 0 or @pressing is not none { return }
      @pressing = event.id
      @is_closing_list = @was_list_open_at_press
      if @is_closing_list { return }
      point(event)
      send(:press)
    }
    on.pointermove={
      if (@pressing else event.id) != event.id or @is_closing_list { return }
      point(event)
    }
    on.pointerleave={
      @hovering = none
      send(:leave)
    }
    on.pointerup={end_press(event, :release)}
    on.pointercancel={end_press(event, :cancel)}
  ></canvas>
  if session.latest?.log is some(log) { <Tags log={log}/> }
  if session.latest?.probe is some(reading) {
    if session.latest?.keyed_hand is some(at) {
      <div class="probe keyed" style.left="{F64(at.x) * 100.0}%" style.top="{F64(at.y) * 100.0}%">
        {reading}
      </div>
    } else if @hovering is some(hovering) {
      <div class="probe" style.left="{hovering.x}px" style.top="{hovering.y}px">{reading}</div>
    }
  }
}

fn point_of(event: PointerEvent) -> Vec2 {
  window_size = vec2(F32(max(event.width, 1.0)), F32(max(event.height, 1.0)))
  camera = view_for(window_size)
  camera.top_left + camera.size * vec2(F32(event.x), F32(event.y)) / window_size
}

fn cursor_for(grip: Grip) -> Literal {
  if grip is :piece(_, _) | :rim(_) { "grabbing" } else { "aiming" }
}
