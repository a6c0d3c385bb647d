// The clashes, each with its number on the board and a sentence that explains it.
import icons { Icon }
import ./planner
import ./words

pub view ClashList() {
  <section class="panel" aria-labelledby="clashes-title">
    <header><h2 id="clashes-title">"Clashes"</h2></header>
    if planner.found.is_empty() {
      <p class="all-clear">
        <Icon name={icons.circle_check}/>
        "No clashes. The booth has one car at a time, and every promise is kept."
      </p>
    }
    <ol>
      for index, clash in planner.found key clash.id() {
        <li class="clash">
          <b class="clash-number">"{index + 1}"</b>
          <p><b>"{words.heading(clash)}. "</b>{words.explanation(clash)}</p>
        </li>
      }
    </ol>
  </section>
}
