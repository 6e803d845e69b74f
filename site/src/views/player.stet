// The controls of the simulated morning, and the chart of its queue that's under each tower.
import icons { Icon }
import ../estate
import ../replay
import ../results
import ../rules/option { Option }
import ../rules/snapshot { waiting_at }

pub view Player() {
  live second = replay.now.round().to_int_clamped(0)
  live clock = "{@second / 60}:{(@second % 60).zero_pad(2)} of {estate.block.peak_minutes} min"

  // Where the towers are side by side, as options.css has it, showing one shows them all. On a
  // phone, the one that's in view stays there.
  fn play_or_pause() {
    replay.play_or_pause()
    if replay.is_playing and Window.matches_media("(width >= 40rem)") {
      shown = Option.all.first_where(option => results.plan_for(option) is not none) else return
      Window.scroll_into_view("morning-{shown.name}")
    }
  }

  <section class="player" aria-label="A simulated morning">
    <button class="primary play" on.click={play_or_pause()}>
      if replay.is_playing {
        <Icon name={icons.pause}/>
        "Pause"
      } else {
        <Icon name={icons.play}/>
        "Play a morning"
      }
    </button>
    <input
      type="range"
      aria-label="Time into the peak"
      aria-valuetext={@clock}
      min="0"
      max={estate.block.peak_minutes * 60}
      value={@second}
      on.input={replay.seek(value)}
    />
    <span id="clock">{@clock}</span>
    <div class="segmented" role="group" aria-label="Pace">
      for pace in replay.paces {
        <button aria-pressed={pace == replay.pace} on.click={replay.set_pace(pace)}>
          "{pace}×"
        </button>
      }
    </div>
    <button aria-label="Another morning" on.click={replay.draw_another_morning()}>
      <Icon name={icons.shuffle}/><span class="wide-only">"Another morning"</span>
    </button>
  </section>
  <p class="note">
    "The towers show one simulated morning, with the same people in each. A dot is someone waiting, the striped shaft is closed, and a gray car stands idle. The figures above the towers are for an average morning."
  </p>
}

// The three charts have one scale, so that they can be compared.
pub view QueueChart(option: Option) {
  live waiting = waiting_at(estate.block, replay.runs[Int(option)], replay.now).sum()
  live outline = outline_of(replay.queues[Int(option)], max(1, replay.longest_queue))
  live x = replay.progress * 100.0

  <div class="queue-chart">
    <span class="waiting"><b>{@waiting.with_commas()}</b>" waiting"</span>
    <svg
      viewBox="0 0 100 100"
      preserveAspectRatio="none"
      role="img"
      aria-label="People waiting through the peak"
    >
      <polygon points={@outline}/>
      <line x1={@x} x2={@x} y1="0" y2="100"/>
    </svg>
  </div>
}

fn outline_of(queue: [Int], longest: Int) -> Text {
  var points = "0,100"
  for step, people in queue {
    x = 100.0 * F64(step) / F64(queue.size - 1)
    y = 100.0 - 100.0 * F64(people) / F64(longest)
    points.add(" {x.to_fixed(1)},{y.to_fixed(1)}")
  }

  "{points} 100,100"
}
