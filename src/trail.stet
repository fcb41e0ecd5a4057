// Works out what led to a run's failure, from the calls and delays that are under way.
//
// The machine has a frame for most of those. But one that has made a tail call has given up its
// frame, and is under way until that frame leaves. A loop may make any number of tail calls, so
// only as much is kept of them as could be shown.
import ./syntax { FunctionId }

const max_lines = 10

// A call of a function, or a delay that's written in one.
pub type Activity = call(FunctionId) | delay_in(FunctionId)

pub fn Activity.function(self) -> FunctionId {
  match self {
    :call(function) | :delay_in(function) => function
  }
}

pub data Line { activity: Activity, count: Size }

// What's under way, from the inside out. `more` counts the calls and delays that have no line.
pub data Trail { lines: List<Line> = [], more: Size = 0 }

fn Trail.add(edit self, activity: Activity, count: Size) {
  if @more == 0 and edit @lines.last() is some(line) and line.activity == activity {
    line.count += count
  } else if @lines.size < max_lines {
    @lines.push(Line { activity, count })
  } else {
    @more += count
  }
}

// Tail calls in a row that the same activity made in one frame. Frames are numbered from 0, the
// outermost. `end` counts the tail calls of this streak and of all those before it.
data Streak { frame: Size, activity: Activity, end: Size }

// The calls and delays that are waiting for the value of a tail call, from the outside in.
pub type TailCalls { streaks: List<Streak> = [] }

pub fn TailCalls.new() -> TailCalls { TailCalls {} }

// Notes that the activity is handing the innermost frame over to a tail call.
pub inline fn TailCalls.note(edit self, frame: Size, activity: Activity) {
  if edit @streaks.last() is some(last) and last.frame == frame and last.activity == activity {
    last.end += 1
    return
  }

  @streaks.push(Streak { frame, activity, end: @count_before(@streaks.size) + 1 })

  // A frame's streaks all finish together, so only its last `max_lines` can ever be shown. The one
  // before those takes over the count of any that are removed, which is done a batch at a time.
  hidden = @streaks.size - 1 - max_lines
  if hidden >= max_lines and @streaks[hidden - max_lines].frame == frame {
    @streaks.remove_range(hidden - max_lines, hidden)
  }
}

// Notes that the innermost frame has its value, and so has all that was waiting for it.
pub inline fn TailCalls.finish(edit self, frame: Size) {
  while @streaks.last() is some(last) and last.frame == frame { _ = @streaks.pop() }
}

fn TailCalls.count_before(self, streak: Size) -> Size {
  if streak == 0 { 0 } else { @streaks[streak - 1].end }
}

// Returns what led to the activity in the innermost frame, given those in the others.
pub fn TailCalls.trail(self, outer: [Activity]) -> Trail {
  var trail = Trail {}, streak = @streaks.size, frame = outer.size
  while streak > 0 or frame > 0 {
    if streak > 0 and @streaks[streak - 1].frame == frame {
      streak -= 1
      trail.add(@streaks[streak].activity, @streaks[streak].end - @count_before(streak))
    } else {
      frame -= 1
      trail.add(outer[frame], 1)
    }
  }

  trail
}
