import ./board/board { Board }
import ./clash_list { ClashList }
import ./figures { Figures }

view Page() {
  <main class="page">
    <header class="masthead">
      <hgroup>
        <h1>"Booth and Cure Planner"</h1>
        <p>
          "One booth. Hands-on work runs 08:00–17:00 on weekdays, and paint cures around the clock."
        </p>
      </hgroup>
      <Figures/>
    </header>
    <Board/>
    <ClashList/>
  </main>
}
