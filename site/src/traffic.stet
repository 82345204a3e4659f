// The clock that the trams run by.

pub var is_running = not Window.matches_media("(prefers-reduced-motion: reduce)")

// A page that opens with its trams stopped has them partway along, where they can be seen.
pub var seconds = if Window.matches_media("(prefers-reduced-motion: reduce)") { 10.0 } else { 0.0 }

pub fn start_or_stop() { @is_running = not @is_running }

// Sends the trams back into the mist, to try a new line.
pub fn restart() {
  if @is_running { @seconds = 0.0 }
}

task keep_time {
  run while @is_running

  var last_frame = await Window.next_frame()
  loop {
    now = await Window.next_frame()

    // A hidden tab gets no frames, and the trams shouldn't jump when it comes back.
    @seconds += min(now - last_frame, 250.0) / 1000.0
    last_frame = now
  }
}
