import ./cards/card { Card }
import ./counter { Counter }
import ./state

view Page() {
  <main class="light">
    <h1>"Everything You Didn’t Say"</h1>
    <Card key={state.moves_made} game={state.current}/>
    <Counter game={state.current}/>
  </main>
}
