// A plan for one morning: which pattern to run, from which minute.
import json { Json }
import ./clock { minute, rush_end, rush_start }
import ./pattern { Change, Pattern, all_open }

pub type Start = Int where rush_start <= it < rush_end and it % minute == 0

pub data Row { key from: Start, pattern: Pattern }
pub Row is Json

pub type Refusal = taken(Start) | unusable

pub type Timetable { pub readonly rows: List<Row> }
  claim @rows.size > 0 and @rows[0].from == 7 * 3600
  // Rows are listed by time, and no two share a minute.
  // allow(slow-guard): an hour has 60 minutes, so a longer list breaks this by its 61st row.
  claim every later in 0..@rows.size {
    every earlier in 0..later { @rows[earlier].from < @rows[later].from }
  }

pub Timetable is Json

pub fn Timetable.new() -> Timetable {
  Timetable { rows: [Row { from: rush_start, pattern: all_open }] }
}

// The row is one of the first `count` minutes, and is either the first or unlike the one before.
spec fn is_change(row: Row, patterns: [Pattern], count: Int) -> Bool {
  at = (row.from - 7 * 3600) / 60
  at < count and row.pattern == patterns[at] and (at == 0 or patterns[at] != patterns[at - 1])
}

// Makes a timetable from one pattern for each minute since 07:00.
pub fn Timetable.of_minutes(patterns: [Pattern]) -> Timetable {
  require 1 <= patterns.size <= 60

  claim every row: Row {
    result.rows.has(row) == is_change(row, patterns, patterns.size)
  }

  var rows = List<Row>()
  for at, pattern in patterns {
    invariant at == 0 or (rows.size > 0 and rows[0].from == rush_start)

    if at == 0 or pattern != patterns[at - 1] {
      rows.push(Row { from: rush_start + at * minute, pattern })
    }
  }

  Timetable { rows }
}

// This row's time has come, and no later one's has.
pub spec fn Timetable.is_latest(self, row: Row, time: Int) -> Bool {
  row.from <= time and every other in @rows { other.from <= row.from or other.from > time }
}

pub fn Timetable.row_at(self, time: Int) -> read Row {
  require time >= rush_start

  claim @rows.has(result) and @is_latest(result, time)

  @rows.last_where(row => row.from <= time) else panic("the first row is at 07:00")
}

// A whole minute from 07:01 to 07:59 that no row has.
spec fn Timetable.is_free(self, time: Int) -> Bool {
  7 * 3600 + 60 <= time <= 7 * 3600 + 59 * 60
    and time % 60 == 0
    and every row in @rows { row.from != time }
}

fn Timetable.free_start(self, time: Int) -> Start {
  from = Start.of(time) else fail Refusal.unusable
  if @rows.any(row => row.from == from) { fail Refusal.taken(from) }
  from
}

fn Timetable.put(edit self, take row: Row) {
  proved require @is_free(row.from)

  @rows.insert(@rows.count(other => other.from < row.from), row)
}

// The new row copies the one before it in time.
pub fn Timetable.add(edit self, time: Int) {
  claim succeeds == old @is_free(time)
  claim if fails { identical(self, old self) }
  claim if succeeds {
    every row: Row {
      @rows.has(row)
        == ((old @rows).has(row) or (row.from == time and row.pattern == old @row_at(time).pattern))
    }
  }

  // So adding a row never changes how the morning runs.
  claim every now in 7 * 3600..=8 * 3600 { @row_at(now).pattern == old @row_at(now).pattern }

  from = @free_start(time)
  @put(Row { from, pattern: @row_at(from).pattern })
}

pub fn Timetable.retime(edit self, at: Int, time: Int) {
  require 0 < at < @rows.size

  spec moved = old @rows[at]
  claim succeeds == (time == moved.from or old @is_free(time))
  claim if fails { identical(self, old self) }
  claim if succeeds {
    every row: Row {
      @rows.has(row)
        == (((old @rows).has(row) and row != moved)
          or (row.from == time and row.pattern == moved.pattern))
    }
  }

  if time == @rows[at].from { return }
  from = @free_start(time)
  row = @rows.remove(at)
  @put(Row { ..row, from })
}

pub fn Timetable.remove(edit self, at: Int) {
  require 0 < at < @rows.size

  claim @rows == (old @rows)[..at] + (old @rows)[at + 1..]

  _ = @rows.remove(at)
}

pub fn Timetable.edit_pattern(edit self, at: Int, change: Change) {
  claim @rows.size == old @rows.size and @rows[at].from == old @rows[at].from
  claim every other in 0..@rows.size { other == at or @rows[other] == old @rows[other] }

  @rows[at].pattern.apply(change)
}
