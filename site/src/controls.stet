// The bar under the picture.
import icons { Icon }
import ./compass { Compass }
import ./day { Wish }
import ./hint_line { HintLine }
import ./report { Report }

const paces = [1, 3, 8]

pub view Bar(
  report: Report,
  can_save: Bool,
  pace: Int,
  on.pace: Int,
  on.wish: Wish,
  on.save,
  on.move_on,
  children: view(),
) {
  live is_fixed = report.is_packed or report.is_looking_back()

  <footer>
    children()
    <hgroup>
      <h1>"Footsteps Before the Rain " <small>{report.season.title}</small></h1>
      <p>
        <span role="status">{report.doing}</span>
        <span class="count">"{report.loaded} of {report.total} loaded"</span>
      </p>
      <p class="asked" aria-live="polite">
        if report.asked_for is some(piece) { "Asked for: {piece}" }
      </p>
      <HintLine hint={:use_keys} id="keys"/>
    </hgroup>
    <div class="row">
      <Side
        label="Carts"
        side={report.carts}
        is_fixed={@is_fixed}
        on.choose={on.wish(:gather_carts(value))}
      />
      <Side
        label="Storm"
        side={report.storm}
        is_fixed={@is_fixed}
        on.choose={on.wish(:bring_storm_from(value))}
      />
    </div>
    <div class="row">
      <Paces pace={pace} on.choose={on.pace(value)}/>
      <button
        class="ghost icon"
        aria-label="Save the picture"
        data-tip="Save the picture"
        disabled={not can_save}
        on.click={on.save()}
      >
        <Icon name={icons.download}/>
      </button>
      <button
        class="onward"
        class.primary={report.is_packed}
        on.click={if report.is_packed { on.move_on() } else { on.wish(:skip_to_rain) }}
      >
        if report.is_packed { "Next camp" } else { "Skip to the rain" }
      </button>
    </div>
  </footer>
}

view Side(label: Str, side: Compass?, is_fixed: Bool, on.choose: Compass) {
  <label>
    {label}
    <select
      value={side}
      disabled={is_fixed}
      on.change={if value is some(chosen) { on.choose(chosen) }}
    >
      if side is none { <option value="" disabled>"scattered"</option> }
      for choice in Compass.all {
        <option value={choice.name}>{choice.title}</option>
      }
    </select>
  </label>
}

view Paces(pace: Int, on.choose: Int) {
  <div class="segmented" role="group" aria-label="Pace">
    <button
      aria-label="Pause"
      data-tip="Pause"
      aria-pressed={pace == 0}
      on.click={on.choose(if pace == 0 { 1 } else { 0 })}
    >
      <Icon name={icons.pause}/>
    </button>
    for choice in paces {
      <button aria-pressed={pace == choice} on.click={on.choose(choice)}>"{choice}×"</button>
    }
  </div>
}
