import ./cards/card { Card }
import ./counter { Counter }
import ./stage { Stage }
import ./state

view Page() {
  <main class="light">
    <div class="wall" class.night={state.current.scene() is none}>
      <Stage game={state.current}><Card key={state.moves_made} game={state.current}/></Stage>
    </div>
    <Counter game={state.current}/>
  </main>
}
