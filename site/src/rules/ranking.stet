// Which of two outcomes is the better.
import ./bank { Outcome }

// Lower is better, and any wait beats any queue. Queues go by when the last of them clears. Going
// by their length would give nearly every car to the low floors, whose trips are quick, and leave
// the high floors waiting for hours.
pub table rank(outcome: Outcome) -> (Int, Int) {
  :wait(time)         => (0, time.ms())
  :queue(_, clearing) => (1, clearing.ms())
}

// The claims on what's best all go through `rank`, so this says all that it does, ties included.
pub proof fn rank_goes_by_time_alone(one: Outcome, other: Outcome) {
  claim (rank(one) <= rank(other)) == match (one, other) {
    (:wait(time), :wait(other_time)) => time.ms() <= other_time.ms()
    (:wait(_), :queue(_, _)) => true
    (:queue(_, _), :wait(_)) => false
    (:queue(_, clearing), :queue(_, other_clearing)) => clearing.ms() <= other_clearing.ms()
  }
}
