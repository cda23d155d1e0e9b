test "the simulated computer stops at a job that was garbled on the way" {
  line = each("VERIFY 0 \" 1", "VERIFY 0 2 1", "VERIFY 0 0 10", "")
  var machine = Machine(Hardware {})
  machine.receive("{line}\n")
  expect machine.work() is none and machine.verdict == line
}
