// The tools, the camper's pack, and the switch that has her follow the sun.
import icons { Icon }
import ../report { Report }
import ../rules/afternoon { gear }
import ../rules/hand { Tool }
import ../rules/shape { Kind }
import ../session { send }

pub view Toolbar(report: Report) {
  <div class="toolbar">
    <div class="segmented" role="group" aria-label="Tools">
      for tool in Tool.all {
        <button
          aria-label={tool.label}
          aria-description={if tool == :baste { "{report.spoonfuls} left" } else { none }}
          aria-pressed={report.tool == tool}
          data-tip={tip_for_tool(tool)}
          on.click={send(:choose(tool))}
        >
          <Icon name={icon_for_tool(tool)}/><span>{tool.label}</span>
          if tool == :baste { <b class="spoonfuls">"{report.spoonfuls}"</b> }
        </button>
      }
    </div>
    <div class="pack" role="group" aria-label="Pack">
      for id, kind in gear key id {
        <button
          class.out={report.is_unpacked[id]}
          class.little={kind == :small_pot}
          disabled={not report.afternoon.has(kind)}
          data-tip={tip_for_gear(kind)}
          on.click={send(:fetch(id))}
        >
          <Icon name={icon_for_gear(kind)}/><span>{kind.label}</span>
        </button>
      }
    </div>
    <button
      aria-pressed={report.is_following}
      data-tip="The camper turns the dish, to keep the light where you put it."
      on.click={send(:follow(not report.is_following))}
    >
      <Icon name={icons.sun}/><span>"Follow the sun"</span>
    </button>
  </div>
}

table tip_for_tool(tool: Tool) -> Str {
  :hand  => "Drag things about. Drag in the open air to aim, or pull a red grip to bend the dish."
  :straw => "Hold to strew straw. It keeps heat in, and sunlight out."
  :rake  => "Drag to rake straw up."
  :baste => "Press a food to give back the water it has lost. There are three spoonfuls an afternoon."
}

table icon_for_tool(tool: Tool) -> icons.Drawing {
  :hand  => icons.hand
  :straw => icons.wheat
  :rake  => icons.brush_cleaning
  :baste => icons.droplets
}

table tip_for_gear(kind: Kind) -> Str {
  :pot or :small_pot => "Dark iron drinks the light, and spreads it all around the food."
  :dome              => "Glass lets the light in, and keeps the wind out."
  else               => "Stone is slow to warm, and slow to cool."
}

table icon_for_gear(kind: Kind) -> icons.Drawing {
  :pot or :small_pot => icons.cooking_pot
  :dome              => icons.concierge_bell
  :slab              => icons.rectangle_horizontal
  else               => icons.stone
}
