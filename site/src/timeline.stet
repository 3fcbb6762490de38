// The part of the bar that goes back through the day.
import ./day { Change }
import ./report { Report, as_time }
import ./walker { ticks_per_second }

pub view Timeline(report: Report, on.look_at: Int, on.change: Change) {
  <div class="timeline">
    <Slider report={report} on.look_at={on.look_at(value)}/>
    <div class="row">
      <button disabled={not report.is_looking_back()} on.click={on.look_at(report.latest_second)}>
        "Back to now"
      </button>
      <button
        disabled={not report.is_looking_back()}
        on.click={if report.past_tick is some(tick) { on.change(:from_tick(tick)) }}
      >
        "Change it from here"
      </button>
      <button disabled={report.last_knot is none} on.click={on.change(:rain_again)}>
        "Rain again"
      </button>
    </div>
  </div>
}

view Slider(report: Report, on.look_at: Int) {
  // Within its first or last second, the browser would take the slider to be at that end already.
  <div class="slider">
    <label for="day">"The day"</label>
    <div class="track">
      <input
        id="day"
        type="range"
        min="0"
        max={report.latest_second}
        value={report.second()}
        aria-valuetext={as_time(report.second())}
        on.input={on.look_at(value)}
        on.keydown.home.prevent={on.look_at(0)}
        on.keydown.end.prevent={on.look_at(report.latest_second)}
      />
      if report.last_knot is some(tick) {
        <Knot tick={tick} latest_second={report.latest_second}/>
      }
    </div>
    <span class="time">"{as_time(report.second())} / {as_time(report.latest_second)}"</span>
  </div>
}

view Knot(tick: Int, latest_second: Int) {
  <div class="marks">
    <span
      class="knot"
      role="img"
      aria-label="The last knot, at {as_time(tick / ticks_per_second)}"
      style.left="{min(F64(tick) / F64(latest_second * ticks_per_second), 1.0) * 100.0}%"
    >
      "last knot"
    </span>
  </div>
}
