// The simulated morning that the towers show. The same people leave at the same times in each.
import ./estate
import ./results
import ./rules/morning { Run }
import ./rules/option { Option }
import ./rules/snapshot { queue_over_time }

const queue_steps = 90

// How many times faster than life it can be played.
pub const paces = [15, 60]

pub var pace = paces[0]
pub var is_playing = false
var seed = 1

// It's kept as a share of the peak, so that it's still in the peak if that's made shorter.
pub var progress = 1.0
pub live now = @progress * estate.block.peak_seconds()

live calls = morning.calls(estate.block, @seed)

// For each option, a run for each of its banks, and the length of its queue through the peak.
pub live runs = Option.all.map(option => runs_for(option))
pub live queues = @runs.map(banks => queue_over_time(estate.block, banks, queue_steps))
pub live longest_queue = @queues.flat_map(queue => queue).max() else 0

fn runs_for(option: Option) -> List<Run> {
  plan = results.plan_for(option) else return []
  plan.banks.map(bank => morning.run(estate.block, bank, @calls, estate.block.peak_seconds()))
}

pub fn play_or_pause() {
  if @progress >= 1.0 { @progress = 0.0 }
  @is_playing = not @is_playing
}

pub fn seek(second: Int) {
  @is_playing = false
  @progress = F64(second) / estate.block.peak_seconds()
}

pub fn set_pace(chosen: Int) { @pace = chosen }

pub fn draw_another_morning() { @seed += 1 }

task play {
  run while @is_playing

  var last_frame = await Window.next_frame()
  while @progress < 1.0 {
    frame = await Window.next_frame()

    // A hidden tab gets no frames, and shouldn't skip ahead when it's shown again.
    seconds = min(frame - last_frame, 250.0) / 1000.0
    last_frame = frame
    @progress = min(1.0, @progress + seconds * F64(@pace) / estate.block.peak_seconds())
  }

  @is_playing = false
}
