import widgets/shortcuts
import ./cards/card { Card }
import ./counter { Counter }
import ./help { commands }
import ./in_sight { kitchen_classes }
import ./masthead { Masthead }
import ./notice { Notice }
import ./questions { Questions }
import ./rail { Rail }
import ./stage { Stage }
import ./state
import ./toolbar { Toolbar }

// Only the two questions can start a week, and only that or a move can change the save.
claim never uses state.start_week except [questions.start_over, questions.WhichWeek]
claim never uses Storage.set except [state.play, state.start_week]

view Page() {
  var listener = shortcuts.Listener()

  fn press(key: KeyEvent) {
    // A key that's held down would race through the story.
    if key.repeat { return }
    move = @listener.press(key, commands) else return

    // One tap too many shouldn't throw away the evening's quiet word or apology.
    if state.current.conversations() > 0 { return }
    state.play(move)
  }

  <main class="light" on.keydown={press(event)}>
    <div class="kitchen {kitchen_classes(state.current, state.trouble is not none)}">
      <Masthead week={state.week} today={state.current.day}><Toolbar/></Masthead>
      <div
        class="wall"
        class.night={state.current.scene() is none}
        class.shaken={state.current.phase is :tirade(_)}
      >
        <Rail game={state.current}/>
        <Stage game={state.current}>
          <Notice/>
          <Card key={state.progress} game={state.current}/>
        </Stage>
      </div>
    </div>
    <Counter game={state.current}/>
    <Questions/>
  </main>
}
