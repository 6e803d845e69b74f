// What the estimates assume, for a manager who has to defend them.
pub view Method() {
  <section class="panel">
    <h2>"How it's worked out"</h2>
    <dl>
      <Point title="Stops">
        "A car climbs empty to its highest call and collects people on the way down. Each comes from a random floor, in proportion to its residents, so a full car stops less often when it has fewer floors to serve."
      </Point>
      <Point title="Travel">
        "Every possible hop is timed by itself, speeding up and slowing down, and weighted by its chance. On a short one, the car has to brake before it reaches full speed."
      </Point>
      <Point title="Waits">
        "A wait is the car's climb from the lobby, more when the cars are busy, and more again when they come by full. The formula is fitted to simulated mornings. For an ordinary tower it's nearly always within a quarter of them, but with only a few floors, very uneven ones or very slow stops, it can be several times as long, or little over half. Treat a few seconds between options as a tie."
      </Point>
      <Point title="Queues">
        "Capacity is what full cars can carry during the peak. If more people leave than that, the wait keeps rising and has no steady average, so the page shows the queue. That's on top of those who'd be waiting anyway."
      </Point>
      <Point title="The best option">
        "Any option whose cars all keep up beats one with a growing queue. Then the shorter wait wins, or the queue that clears soonest on the worst-served floors. Each group of floors gets at least one car of its own."
      </Point>
      <Point title="Landings">
        "A car is only given a group of floors if it opens on all of the occupied ones, and stands idle if it fits no group. Three or more zones aren't tried. The worst closure is one that cuts off the most residents, then one that fits no option, then the slowest."
      </Point>
      <Point title="What's left out">
        "Nobody rides up, holds the doors or takes the stairs. Calls are answered oldest first. Real cars that fill near the top and pass the lower floors carry more than this, and make those floors wait longer."
      </Point>
    </dl>
  </section>
}

view Point(title: Str, children: view()) {
  <div>
    <dt>{title}</dt>
    <dd>children()</dd>
  </div>
}
