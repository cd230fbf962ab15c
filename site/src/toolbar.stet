// The buttons on the shop's sign, and the dialogs that they open.
import icons { Icon }
import widgets/dialog
import ./help { Help }
import ./notebook { Notebook }
import ./questions
import ./state

pub view Toolbar() {
  var shows_notebook = false
  var shows_help = false

  <div class="tools">
    <button type="button" class="ghost tool" on.click={@shows_notebook = true}>
      <Icon name={icons.notebook_pen}/><span>"Notebook"</span>
    </button>
    <button type="button" class="ghost tool" on.click={@shows_help = true}>
      <Icon name={icons.chef_hat}/><span>"How to play"</span>
    </button>
    <button type="button" class="ghost tool" on.click={questions.start_over()}>
      <Icon name={icons.rotate_ccw}/><span>"Start over"</span>
    </button>
    <button type="button" class="ghost tool" on.click={questions.ask_which_week()}>
      <Icon name={icons.calendar_days}/><span>"Choose a week"</span>
    </button>
  </div>
  if @shows_help {
    <Leaf heading="How to play" on.close={@shows_help = false}><Help/></Leaf>
  }
  if @shows_notebook {
    <Leaf heading="Your notebook" class="broad" on.close={@shows_notebook = false}>
      <Notebook ledger={state.current.ledger} memory={state.current.memory}/>
    </Leaf>
  }
}

view Leaf(heading: Str, on.close, children: view(), ...dialog) {
  <dialog.Dialog class="leaf" aria-label={heading} on.close={on.close()} ...>
    <div class="stack">
      <div class="row">
        <h2>{heading}</h2>
        <button type="button" class="end" on.click={on.close()}>"Close"</button>
      </div>
      children()
    </div>
  </dialog.Dialog>
}
