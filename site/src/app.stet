import ./cards/card { Card }
import ./state

view Page() {
  <main class="light">
    <h1>"Everything You Didn’t Say"</h1>
    <Card key={state.moves_made} game={state.current}/>
  </main>
}
