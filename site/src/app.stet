// The page: it passes what the viewer does to the frame loop, and shows what that reports.
import browser
import router
import widgets/dialog
import widgets/tooltips
import ./controls { Bar }
import ./day { Change }
import ./device
import ./frames
import ./hint_line { Hints }
import ./questions { Questions }
import ./report { as_time }
import ./saving
import ./stage { Stage }
import ./timeline { Timeline }
import ./walker { ticks_per_second }

task ask_before_leaving {
  run while frames.painting.would_be_lost(saving.saved)

  await router.ask_before_leaving("Leave this painting behind?")
}

// A painting can't be had back, so it only goes once the viewer has agreed.
claim before frames.move_on() { dialog.confirm returned true }

fn ask_to_move_on() {
  is_agreed = await dialog.confirm(
    "Leave this painting behind?",
    detail: "It will be gone, unless you've saved it.",
    accept: "Move on",
    decline: "Stay",
    is_destructive: true,
  )
  if is_agreed { frames.move_on() }
}

// Nor can the end of a day that's been changed.
claim before frames.cut_short(_) { dialog.confirm returned true }

// The question names its moment, since a replay goes on behind it.
fn ask_to_change(change: Change) {
  (question, detail, accept) = match change {
    :from_tick(tick) => (
      "Change the day from {as_time(tick / ticks_per_second)}?",
      "All that came after it will be gone.",
      "Change it",
    )
    :rain_again => (
      "Go back to before the rain?",
      "The dry flower stays. This rain will be gone, with any drops of your own.",
      "Go back",
    )
  }

  is_agreed = await dialog.confirm(
    question,
    detail: detail,
    accept: accept,
    decline: "Keep it",
    is_destructive: true,
  )
  if is_agreed { frames.cut_short(change) }
}

view Page() {
  <main class="light">
    <Stage
      is_over_a_handle={frames.report.is_over_a_handle}
      is_over_a_piece={frames.report.is_over_a_piece}
      on.wishes={frames.wish_for(value)}
    >
      <canvas
        role="img"
        aria-label="A family takes down their yurt, seen from high above the steppe. Each trip leaves a stroke of colour, until rain turns them all into a watercolour."
        on.mount={await frames.play(element)}
      ></canvas>
    </Stage>
    <Bar
      report={frames.report}
      can_save={frames.is_painted}
      pace={frames.pace}
      on.pace={frames.choose_pace(value)}
      on.wish={frames.wish_for([value])}
      on.save={saving.ask()}
      on.move_on={await ask_to_move_on()}
    >
      <Hints device={device.current} about_the_day={frames.report.hint}/>
      <Timeline
        report={frames.report}
        on.look_at={frames.look_at(value)}
        on.change={await ask_to_change(value)}
      />
    </Bar>
    <Questions/>
    <tooltips.Tooltips/>
  </main>
}
