// The shop's sign, with the week's number and its days.
import ./rules/kitchen { Day }

pub view Masthead(week: Int, today: Day, children: view()) {
  <header>
    <h1>"Everything You Didn’t Say"</h1>
    <p class="week">"Week {week}"</p>
    <ol aria-label="The week">
      for day in Day.all {
        <li
          class.past={Int(day) < Int(today)}
          aria-current={if day == today { "date" } else { "false" }}
        >
          {day.label.first_bytes(3)}
        </li>
      }
    </ol>
    children()
  </header>
}
