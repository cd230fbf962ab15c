// The questions that are asked before a week is erased.
import widgets/dialog
import ./state

pub action start_over() {
  skip if running

  is_sure = await dialog.confirm(
    "Start this week over?",
    detail: "All that you’ve said and swallowed will be forgotten.",
    accept: "Back to Monday",
    decline: "Keep going",
    is_destructive: true,
  )
  if is_sure { state.start_week(state.week) }
}

pub view Questions() {
  // A question is about the week as it stood. If another tab moves on, it has to be asked afresh.
  task withdraw {
    restart on state.progress

    start_over.stop()
  }

  <dialog.ConfirmDialog/>
}
