// How dinner is coming along, and where the sunlight has gone.
import ../report { Report }
import ../rules/account { Account }
import ../rules/serving { Serving }
import ../session

// If the cutaway is ten centimeters thick, a unit of heat is about a millijoule.
const units_per_kilojoule = 1_000_000

pub view Gauges(report: Report) {
  <aside>
    if report.opened is none {
      <ul class="dinner" aria-label="Dinner">
        for number, serving in report.dinner key number { <Progress serving={serving}/> }
      </ul>
    }
    <Sunlight account={report.account}/>
    if session.shows_heat and report.opened is none {
      <div class="legend">
        for mark in ["20", "60", "100", "200", "400 °C"] { <span>{mark}</span> }
      </div>
    }
  </aside>
}

view Progress(serving: Serving) {
  cooked_percent = max(serving.progress_percent - serving.burnt_percent, 0)

  <li tabindex="0" data-tip="{cooked_percent}% cooked, and {serving.burnt_percent}% burnt">
    <span>{serving.kind.label}</span>
    <span class="bar">
      <i class="burnt" style.width="{serving.burnt_percent}%"></i>
      <i class="cooked" style.width="{cooked_percent}%"></i>
      <i class="raw" style.width="{100 - cooked_percent - serving.burnt_percent}%"></i>
    </span>
    <span class="number">"{serving.celsius} °C"</span>
  </li>
}

view Sunlight(account: Account) {
  total = account.stored() + account.lost()
  (caught, stored) = (total / units_per_kilojoule, account.stored() / units_per_kilojoule)

  <section class="sunlight" aria-label="Sunlight">
    <span class="bar">
      <Share heading="in-food" label="Stored in the food" amount={account.in_food} total={total}/>
      <Share heading="in-gear" label="Stored in the gear" amount={account.in_gear} total={total}/>
      <Share heading="as-steam" label="Lost as steam" amount={account.as_steam} total={total}/>
      <Share heading="to-air" label="Lost to the air" amount={account.to_air} total={total}/>
      <Share
        heading="to-ground"
        label="Lost to the ground"
        amount={account.to_ground}
        total={total}
      />
    </span>

    // The losses take up the rounding, so that the figures on the page add up as the real ones do.
    <p>
      "{caught.with_commas()} kJ caught = "<b>"{stored.with_commas()} stored"</b>
      " + "<em>"{(caught - stored).with_commas()} lost"</em>
    </p>
  </section>
}

view Share(heading: Literal, label: Str, amount: Int, total: Int) {
  tip = "{label}: {(amount / units_per_kilojoule).with_commas()} kJ"

  <i
    class={heading}
    role="img"
    tabindex="0"
    aria-label={tip}
    data-tip={tip}
    style.width="{F64(amount * 1000 / max(total, 1)) / 10.0}%"
  ></i>
}
