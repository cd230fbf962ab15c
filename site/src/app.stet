import ./cards/card { Card }
import ./counter { Counter }
import ./masthead { Masthead }
import ./rail { Rail }
import ./stage { Stage }
import ./state
import ./toolbar { Toolbar }

view Page() {
  <main class="light">
    <Masthead today={state.current.day}><Toolbar/></Masthead>
    <div
      class="wall"
      class.night={state.current.scene() is none}
      class.shaken={state.current.phase is :tirade(_)}
    >
      <Rail game={state.current}/>
      <Stage game={state.current}><Card key={state.moves_made} game={state.current}/></Stage>
    </div>
    <Counter game={state.current}/>
  </main>
}
