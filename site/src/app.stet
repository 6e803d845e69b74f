import widgets/toasts
import widgets/tooltips
import ./estate
import ./views/block_form { BlockForm }
import ./views/dividing { Dividing }
import ./views/figures { FigureTable }
import ./views/method { Method }
import ./views/options { Options }
import ./views/player { Player }
import ./views/round_trips { RoundTrips }
import ./views/verdict { Verdict }
import ./views/whole_job { WholeJob }

view Page() {
  <div class="page">
    <header class="masthead">
      <span class="indicator" aria-hidden="true">"▼"</span>
      <hgroup>
        <h1>"Waiting for the Elevator"</h1>
        <p>
          "One car is out for replacement. How should the rest share the floors in the morning?"
        </p>
      </hgroup>
    </header>
    <BlockForm/>
    <main>
      if estate.block.population() > 0 {
        <Verdict/>
        <WholeJob/>
        <div>
          <Options/>
          if estate.comparison is not none { <Player/> }
        </div>
        if estate.comparison is some(found) {
          if found.best_zones is some(best) and estate.plan_for(:zones) is some(shown) {
            <Dividing plans={found.zonings()} best={best} shown={shown}/>
          }
          <RoundTrips banks={estate.banks}/>
          <FigureTable before={estate.before} banks={estate.banks}/>
        }
        <Method/>
      } else {
        <p class="empty">
          "Nobody lives in this block yet. Enter some residents to see their waits."
        </p>
      }
    </main>
    <toasts.ToastList/>
    <tooltips.Tooltips/>
  </div>
}
