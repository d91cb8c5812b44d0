// Draws plots as a river, which can be zoomed. Ground keeps its colour when its number changes.
import extra/zoomable { Zoomable }
import ../drawing/paths
import ../drawing/river { Band, River }
import ../state
import ./shown

const colour_count = 9

var window_width = Window.size().0

task follow_window {
  loop {
    await Window.wait_for(["resize"])
    @window_width = Window.size().0
  }
}

// On a narrow screen the columns close up, so that the labels needn't shrink as much.
live room = F64((@window_width - 60).clamp(300, 1140))

// If a plot is `picked`, the ground that it shares nothing with is faded.
pub view RiverChart(label: Str, plots: List<Size>, picked: Size? = none, on.pick: Size) {
  live layout = river.lay_out(state.estate, state.kin, plots, @room)
  live related = Set.of(relatives_of(picked) else plots)

  width = @layout.width()

  <Zoomable label={label} class="river" most={max(4.0, max(width, @layout.height) / 200.0)}>
    <svg viewBox="0 0 {width} {@layout.height}" role="img" aria-label="{label} drawing">
      <Days layout={@layout}/>
      for ribbon in @layout.ribbons key "{ribbon.from}-{ribbon.to}" {
        <path
          class="ribbon ground-{colour_of(ribbon.from)}"
          class.faded={not (@related.has(ribbon.from) and @related.has(ribbon.to))}
          d={paths.of_ribbon(@layout, ribbon)}
        />
      }
      for inflow in @layout.inflows {
        <path
          class="ribbon new-ground"
          class.faded={not @related.has(inflow.to)}
          d={paths.of_inflow(@layout, inflow)}
        />
      }
      for band in @layout.bands {
        <PlotBand
          layout={@layout}
          band={band}
          is_faded={not @related.has(band.plot)}
          is_picked={band.plot == picked}
          on.pick={on.pick(band.plot)}
        />
      }
    </svg>
  </Zoomable>
}

fn relatives_of(picked: Size?) -> List<Size>? {
  plot = try picked
  state.kin.ancestors(plot) + state.kin.descendants(plot)
}

fn colour_of(plot: Size) -> Int { state.kin.main_line(plot)[0] % colour_count }

view Days(layout: River) {
  for column, day in layout.days key column {
    x = layout.straight_at(column)
    <line class="rule" x1={x} x2={x} y1="4" y2={layout.height}/>
    <text class="day" x={x + 6.0} y="16">"{day}"</text>
  }
}

// A click is a shortcut. The keyboard picks a plot by its number and a date.
view PlotBand(layout: River, band: Band, is_faded: Bool, is_picked: Bool, on.pick) {
  plot = state.estate.land.plots.get(band.plot) else return

  <g
    class="band ground-{colour_of(band.plot)}"
    class.retired={plot.is_retired()}
    class.faded={is_faded}
    class.picked={is_picked}
    role="presentation"
    on.click={on.pick()}
  >
    <path d={paths.of_band(layout, band)}/>
    <text x={layout.straight_at(band.first) + 6.0} y={band.tops[0] + band.thickness / 2.0}>
      <tspan class="name">{plot.number else "Retired"}</tspan>
      " "
      <tspan dx="2">{shown.hectares(plot.area)}</tspan>
    </text>
    if band.tops.size > 1 and band.first + band.tops.size == layout.days.size {
      <text class="name last" x={layout.width() - 8.0} y={band.last_top() + band.thickness / 2.0}>
        {plot.number else ""}
      </text>
    }
  </g>
}
