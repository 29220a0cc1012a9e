// The title, and the choice of afternoon and of who cooks.
import icons { Icon }
import ../report { Report }
import ../rules/afternoon { Afternoon }
import ../session { send }

pub view Header(report: Report) {
  <header>
    <h1>"Cooking With a Dish"</h1>
    <div class="row">
      <select aria-label="Afternoon" value={report.afternoon} on.change={send(:start(value))}>
        for choice in Afternoon.all {
          <option value={choice.name}>{choice.title}</option>
        }
      </select>
      <button class.primary={report.is_camper_cooking} on.click={send(:start(report.afternoon))}>
        <Icon name={icons.rotate_ccw}/>
        if report.is_camper_cooking { "My turn" } else { "Start over" }
      </button>
      if not report.is_camper_cooking {
        <button
          data-tip="Watch the camper cook this dinner, from the start."
          on.click={send(:watch)}
        >
          <Icon name={icons.eye}/>"Show me"
        </button>
      }
      <button
        class="icon"
        aria-label="How to cook"
        data-tip="How to cook"
        on.click={session.show_help(true)}
      >
        <Icon name={icons.circle_question_mark}/>
      </button>
    </div>
    <p class="brief">{report.afternoon.brief}</p>
  </header>
}
