test "edges on a masked line are remembered, and merge into one" {
  line = each(0, 31, 63)
  var controller = Controller.new()
  controller.set_masked(line, true)
  controller.pulse(line)
  controller.pulse(line)
  expect controller.ready().most_urgent() is none

  controller.set_masked(line, false)
  expect controller.ready().most_urgent() == line
  controller.acknowledge(line)
  expect controller.ready().most_urgent() is none
}

test "a level line is ready for as long as it's high and unmasked" {
  var controller = Controller.new()
  controller.set_level(7, true)
  controller.acknowledge(7)
  expect controller.ready().has(7)

  controller.set_masked(7, true)
  expect not controller.ready().has(7)
  controller.set_masked(7, false)
  expect controller.ready().has(7)

  controller.set_level(7, false)
  expect not controller.ready().has(7)
}

test "the line with the lowest number is the most urgent" {
  var controller = Controller.new()
  controller.pulse(40)
  controller.set_level(9, true)
  controller.pulse(12)
  expect controller.ready().most_urgent() == 9
}
