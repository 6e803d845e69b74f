import widgets/toasts
import widgets/tooltips
import ./estate
import ./results
import ./views/block_form { BlockForm }
import ./views/dividing { Dividing }
import ./views/figures { FigureTable }
import ./views/method { Method }
import ./views/named_banks
import ./views/options { Options }
import ./views/player { Player }
import ./views/round_trips { RoundTrips }
import ./views/verdict { Verdict }
import ./views/whole_job { WholeJob }

view Page() {
  <div class="page">
    <header class="masthead">
      <span class="indicator" aria-hidden="true">"▼"</span>
      <hgroup>
        <h1>"Waiting for the Elevator"</h1>
        <p>
          "One car is out for replacement. How should the rest share the floors in the morning?"
        </p>
      </hgroup>
    </header>
    <BlockForm/>
    <main>
      if estate.block.population() > 0 {
        <Verdict/>
        <WholeJob/>
        <div>
          <Options/>
          if results.comparison is not none { <Player/> }
        </div>
        if results.comparison is some(found) {
          if found.best_zones is some(best) and results.plan_for(:zones) is some(shown) {
            <Dividing plans={found.zonings()} best={best} shown={shown}/>
          }
          <RoundTrips banks={named_banks.shown}/>
          <FigureTable before={results.before} banks={named_banks.shown}/>
        }
        <Method/>
      } else {
        <p class="empty">
          "Nobody lives in this block yet. Enter some residents to see their waits."
        </p>
      }
    </main>
    <toasts.ToastList/>
    <tooltips.Tooltips/>
  </div>
}
