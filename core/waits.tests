test "a wait runs from the first of the requests that merged" {
  var meter = WaitMeter.new()
  meter.request(10us)
  meter.request(25us)
  meter.serve(40us)
  meter.serve(45us)  // Nothing is waiting, so this isn't counted.
  meter.request(50us)
  meter.serve(60us)

  expect meter.report(1s) == Waits {
    requests: 3,
    served: 2,
    merged: 1,
    withdrawn: 0,
    is_waiting: false,
    mean: 20us,
    longest: 30us,
  }
}

test "a request that's still waiting counts toward the longest wait" {
  var meter = WaitMeter.new()
  meter.request(10us)
  waits = meter.report(70us)
  expect waits.is_waiting and waits.longest == 60us and waits.mean is none
}

test "a request that was withdrawn counts toward the longest wait" {
  var meter = WaitMeter.new()
  meter.request(10us)
  meter.withdraw(30us)
  waits = meter.report(70us)
  expect waits.withdrawn == 1 and waits.served == 0 and not waits.is_waiting
  expect waits.longest == 20us and waits.mean is none
}

test "a wait that has no request only counts toward the longest, from when it starts" {
  var meter = WaitMeter.new()
  meter.wait_from(20us)
  expect meter.report(10us).longest == 0us
  waits = meter.report(50us)
  expect waits.longest == 30us and waits.requests == 0 and not waits.is_waiting

  meter.request(60us)
  meter.serve(70us)
  expect meter.report(1s).longest == 50us and meter.report(1s).mean == 10us
}
