import hotplug { Call, Machine }

test "a core runs its own calls once, oldest first" {
  var machine = Machine.new(2)
  first = machine.send_call(from: 0, to: 1)
  reply = machine.send_call(from: 1, to: 0)
  second = machine.send_call(from: 0, to: 1)
  expect machine.run_calls(1) == [first, second]
  expect machine.run_calls(1) == [] and machine.calls_on(0) == [reply]
}

test "both ends of a call have to exist" {
  var machine = Machine.new(2)
  expect machine.send_call(from: 2, to: 0) fails :no_such_core(2)
  expect machine.send_call(from: 0, to: 2) fails :no_such_core(2)
}

test "a call stays pending after the core that sent it is removed" {
  var machine = Machine.new(3)
  _ = machine.send_call(from: 1, to: 0)
  expect machine.remove_core(1) == :completed
  expect not machine.take_log().any(event => event is :drained(_))
  expect machine.run_calls(0) == [Call { number: 1, from: 1, to: 0 }]
}
