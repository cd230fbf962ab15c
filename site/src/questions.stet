// The questions that are asked before a week is erased.
import browser
import widgets/dialog
import ./script/deal { last_week, parse_week }
import ./state

var is_choosing_week = false

pub fn ask_which_week() { @is_choosing_week = true }

pub action start_over() {
  skip if running

  is_sure = await dialog.confirm(
    "Start this week over?",
    detail: "All that you’ve said and swallowed will be forgotten.",
    accept: "Back to Monday",
    decline: "Keep going",
    is_destructive: true,
  )
  if is_sure { state.start_week(state.week) }
}

pub view Questions() {
  // A question is about the week as it stood. If another tab moves on, it has to be asked afresh.
  task withdraw {
    restart on state.progress

    start_over.stop()
    @is_choosing_week = false
  }

  <dialog.ConfirmDialog/>
  if @is_choosing_week { <WhichWeek on.close={@is_choosing_week = false}/> }
}

view WhichWeek(on.close) {
  // Every week but the first is a shuffled one.
  var typed = "{2 + Random.below(last_week - 1)}"
  var refusals = 0
  var box: HTMLInputElement? = none

  fn accept() {
    if parse_week(@typed) is some(number) {
      state.start_week(number)
      on.close()
    } else {
      @refusals += 1
      Window.focus("week-box")
      @box?.select()
    }
  }

  <dialog.AlertDialog
    class="confirm"
    aria-labelledby="week-question"
    aria-describedby="week-warning"
    on.close={on.close()}
  >
    <h2 id="week-question">"Work a different week?"</h2>
    <p id="week-warning">"This week will be forgotten, with all that you’ve said and swallowed."</p>
    <form on.submit={accept()}>
      <label>
        "Week number"
        <input
          id="week-box"
          inputmode="numeric"
          autocomplete="off"
          autofocus
          value={edit @typed}
          aria-invalid={@refusals > 0}
          on.input={@refusals = 0}
          on.mount={
            @box = element
            element.select()
          }
        />
      </label>
      // The key has a screen reader announce each refusal.
      if @refusals > 0 {
        <p class="risk" role="alert" key={@refusals}>
          "Enter a whole number from 1 to {last_week}, in digits."
        </p>
      }
      <footer>
        <button type="button" on.click={on.close()}>"Keep going"</button>
        <button class="danger">"Start that week"</button>
      </footer>
    </form>
  </dialog.AlertDialog>
}
