// The buttons on the shop's sign, and the dialogs that they open.
import icons { Icon }
import widgets/dialog
import ./state

action start_over() {
  skip if running

  is_sure = await dialog.confirm(
    "Start this week over?",
    detail: "All that you’ve said and swallowed will be forgotten.",
    accept: "Back to Monday",
    decline: "Keep going",
    is_destructive: true,
  )
  if is_sure { state.start_week(state.week) }
}

pub view Toolbar() {
  <div class="tools">
    <button type="button" class="ghost tool" on.click={start_over()}>
      <Icon name={icons.rotate_ccw}/><span>"Start over"</span>
    </button>
  </div>
  <dialog.ConfirmDialog/>
}
