import ./app { App }

fn play_until(edit practice: Practice, edit monitor: App, elapsed: Duration) {
  while practice.next(elapsed) is some(batch) { monitor.take_in(batch, elapsed) }
  monitor.refresh(elapsed)
}

test "each routine message gets one row, and only the incidents light up" {
  set_time_limit(120s)

  // Surges are off, since lines that are read in lumps would pass for them.
  var practice = Practice.new(7, Moment.epoch()), monitor = App.new("practice", 0s, none)
  play_until(edit practice, edit monitor, first_incident - step)
  expect monitor.ranking.size == routine.size and monitor.count_rows(:new) == 0

  play_until(edit practice, edit monitor, first_incident + incident_length)
  expect monitor.ranking[..2].map(id => monitor.rows().row(id).pattern.text()).sorted()
    == ["___ INFO backup ___ failed", "___ WARN disk on ___ is full"]

  // Every incident has happened by now. One of their messages is also a routine one.
  play_until(edit practice, edit monitor, 5m)
  expect monitor.count_rows(:new) == Incident.all.sum(incident => messages_of(incident).size) - 1
  expect monitor.count_rows(:familiar) == routine.size
}

test "the guessed passwords surge, and the waves of ordinary traffic don't" {
  set_time_limit(120s)
  var practice = Practice.new(7, Moment.epoch()), monitor = App.new("practice", 30s)
  for steps in 0..=5m / step { play_until(edit practice, edit monitor, step * steps) }
  surging = monitor.ranking.filter(id => monitor.rows().row(id).attention is :surge)
  expect surging.map(id => monitor.rows().row(id).pattern.text())
    == ["___ WARN wrong password for ___"]
}
