// The title, and the choice of afternoon and of who cooks.
import icons { Icon }
import page
import widgets/menus
import ../report { Report }
import ../rules/afternoon { Afternoon }
import ../session { send }

// The popover keeps to itself whether the list of afternoons is open, so this asks the page.
pub fn is_list_drawn() -> Bool { page.exists(".afternoons") }

pub view Header(report: Report) {
  <header>
    <h1>"Cooking With a Dish"</h1>
    <div class="row">
      <AfternoonPicker chosen={report.afternoon}/>
      <button class.primary={report.is_camper_cooking} on.click={send(:start(report.afternoon))}>
        <Icon name={icons.rotate_ccw}/>
        if report.is_camper_cooking { "My turn" } else { "Start over" }
      </button>
      if not report.is_camper_cooking {
        <button
          data-tip="Watch the camper cook this dinner, from the start."
          on.click={send(:watch)}
        >
          <Icon name={icons.eye}/>"Show me"
        </button>
      }
      <button
        class="icon"
        aria-label="How to cook"
        data-tip="How to cook"
        on.click={session.show_help(true)}
      >
        <Icon name={icons.circle_question_mark}/>
      </button>
    </div>
    <p class="brief">{report.afternoon.brief}</p>
  </header>
}

// It isn't a select or a menu, since those take letters and arrows, which are the game's keys.
view AfternoonPicker(chosen: Afternoon) {
  <menus.Popover aria-label="Afternoon: {chosen.title}" popup_label="Afternoons" class="afternoon">
    view label() { {chosen.title}<Icon name={icons.chevron_down}/> }
    <div class="afternoons">
      for choice in Afternoon.all {
        <button
          aria-current={choice == chosen}
          on.click={
            menus.close_popover()
            if choice != chosen { send(:start(choice)) }
          }
        >
          {choice.title}
        </button>
      }
    </div>
  </menus.Popover>
}
