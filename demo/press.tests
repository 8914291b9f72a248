fn run_press(fault: Fault, storm: StormPolicy?) -> Press {
  var press = Press.new(1s, fault, storm)
  press.run()
  press
}

test "with a sound sensor, no line is masked and no request is missed" {
  press = run_press(:sound, StormPolicy {})
  expect press.line_reports().all(line => line.storms == 0)
  expect press.waits(:sensor).requests == 0
  expect Part.all.all(part => press.waits(part).merged == 0 and press.waits(part).longest < 200us)
}

test "masking keeps the press responsive while the sensor fails" {
  press = run_press(each(Fault.stuck, Fault.chatter), StormPolicy {})
  expect Part.all.all(part => press.waits(part).longest < 1ms)
  expect Task.all.all(
    task => press.task_waits(task).served > 0 and press.task_waits(task).longest < 10ms
  )
  expect press.copies_counted() == press.waits(:counter).requests

  // Only the sensor's line was masked, and it recovered once the sensor was wiped.
  lines = press.line_reports()
  expect lines[0].storms > 20 and lines[1..].all(line => line.storms == 0)
  expect lines[0].health == :healthy
}

test "without masking, the other lines wait out the whole fault, but bottom halves don't" {
  press = run_press(each(Fault.stuck, Fault.chatter), none)
  expect press.waits(:encoder).longest > 499ms
  expect press.copies_counted() < press.waits(:counter).requests - 10
  expect press.task_waits(:check_web).longest < 20ms
}

test "with masking, every task keeps its deadline, and the web check waits for no long one" {
  press = run_press(each(Fault.stuck, Fault.chatter), StormPolicy {})
  expect Task.all.all(
    task => press.responses(task).finished > 0 and press.responses(task).late == 0
  )
  expect press.responses(:check_web).longest < 1ms
}
