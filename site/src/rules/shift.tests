import ./score { worst_wait }

fn Shift.run(edit self, seconds: Int, plan: Pattern = all_open) {
  for _ in 0..seconds { @tick(plan) }
}

test "with nothing reserved, the top is fine and Qhatu is stranded" {
  var shift = Shift(:ordinary)
  shift.run(3600)
  expect shift.line.platform(:wayra).worst_wait(shift.now) < 5 * minute
  expect shift.line.platform(:qhatu).worst_wait(shift.now) > 20 * minute
  expect shift.line == shift.unreserved
}

test "a morning has the same riders whatever the pattern, and stops at eight" {
  var idle = Shift(:market), busy = Shift(:market)
  expect idle.now == rush_start and not idle.has_begun()
  idle.run(3600)
  busy.run(4000, Pattern([:wayra, :qhatu]))
  expect busy.now == rush_end and busy.is_over()
  expect busy.unreserved == idle.line and busy.line != idle.line
}

test "the connecting line delivers its crowd in one second" {
  var shift = Shift(:ordinary)
  shift.run(12 * minute)
  just_in = shift.line.platform(:qhatu).queue.count(rider => rider.joined == shift.now)
  expect just_in == 60
}

test "following the suggestions cuts each morning's longest wait by over a third" (
  morning: Morning,
) {
  var shift = Shift(morning)
  while not shift.is_over() { shift.tick(copy shift.suggestion) }
  expect shift.line == shift.advised
  expect 3 * worst_wait(shift.line, shift.now) < 2 * worst_wait(shift.unreserved, shift.now)
}
