// Works out what led to a run's failure, from the calls and delays that are under way.
//
// The machine has a frame for most of those. But one that has made a tail call has given up its
// frame, and is under way until that frame leaves. A loop may make any number of tail calls, so
// only as much is kept of them as could be shown. A `force` that hands its frame over to the next
// delay of a chain counts as a tail call here.
import ./syntax { FunctionId }

part proofs/trail

const max_lines = 10

// A call of a function, or a delay that's written in one.
pub type Activity = call(FunctionId) | delay_in(FunctionId)

pub fn Activity.function(self) -> FunctionId {
  match self {
    :call(function) | :delay_in(function) => function
  }
}

pub data Line { activity: Activity, count: Size }

// What's under way, from the inside out. `more` counts the calls and delays that have no line.
pub data Trail { lines: List<Line> = [], more: Size = 0 }

// Says that the trail gives the first `count` of these activities as a user is promised.
spec fn Trail.describes(self, activities: [Activity], count: Int) -> Bool {
  shown = count - @more
  count <= activities.size
    and @lines.size <= 10
    and are_rows(@lines, activities, shown)
    and if @more > 0 {
      @lines.size == 10 and activities[shown] != @lines[9].activity
    }
}

// Says that the lines are the first `count` activities in order, with one for each row that's
// alike.
spec fn are_rows(lines: [Line], activities: [Activity], count: Int) -> Bool {
  claim if result { 0 <= count <= activities.size }

  last = lines.last() else return count == 0
  earlier = lines[..lines.size - 1]
  0 < last.count <= count <= activities.size
    and (every at in count - last.count..count { activities[at] == last.activity })
    and (if earlier.last() is some(previous) { previous.activity != last.activity })
    and are_rows(earlier, activities, count - last.count)
}

fn Trail.add(edit self, activity: Activity, count: Size) {
  if @more == 0 and edit @lines.last() is some(line) and line.activity == activity {
    line.count += count
  } else if @lines.size < max_lines {
    @lines.push(Line { activity, count })
  } else {
    @more += count
  }
}

// Tail calls in a row that the same activity made in one frame. Frames are numbered from 0, the
// outermost. `end` counts the tail calls of this streak and of all those before it.
data Streak { frame: Size, activity: Activity, end: Size }

data Waiter { frame: Size, activity: Activity }

// The calls and delays that are waiting for the value of a tail call, from the outside in.
pub type TailCalls { streaks: List<Streak> = [], waiters: ProofOnly<List<Waiter>> = proof_only([]) }
  claim are_in_order(@streaks) and stand_for(@streaks, @waiters)

  // However long a loop runs, its frame has at most 20 streaks.
  claim every at in 20..@streaks.size { @streaks[at - 20].frame < @streaks[at].frame }

pub spec fn TailCalls.is_within(self, frames: Int) -> Bool {
  every streak in @streaks { streak.frame < frames }
}

// Lists what's under way from the inside out, but for the activity in the innermost frame. Each
// frame has its own activity, and then those that handed it over.
spec fn under_way(waiters: [Waiter], outer: [Activity]) -> [Activity] {
  if waiters.last() is some(waiter) and waiter.frame == outer.size {
    return [waiter.activity] + under_way(waiters[..waiters.size - 1], outer)
  }

  activity = outer.last() else return []
  [activity] + under_way(waiters, outer[..outer.size - 1])
}

pub fn TailCalls.new() -> TailCalls {
  claim result.waiters == []

  TailCalls {}
}

// Notes that the activity is handing the innermost frame over to a tail call.
pub inline fn TailCalls.note(edit self, frame: Size, activity: Activity) {
  proved require @is_within(frame + 1)
  claim @is_within(frame + 1) and @waiters == old @waiters + [Waiter { frame, activity }]

  end = @count_before(@streaks.size) + 1
  @waiters = proof_only(@waiters + [Waiter { frame, activity }])
  if edit @streaks.last() is some(last) and last.frame == frame and last.activity == activity {
    last.end = end
    return
  }

  @streaks.push(Streak { frame, activity, end })

  // A frame's streaks all finish together, so only its last `max_lines` can ever be shown. The one
  // before those takes over the count of any that are removed, which is done a batch at a time.
  hidden = @streaks.size - 1 - max_lines
  if hidden >= max_lines and @streaks[hidden - max_lines].frame == frame {
    proof removing_hidden(@streaks, @waiters)
    @streaks.remove_range(hidden - max_lines, hidden)
  }
}

// Notes that the innermost frame has its value, and so has all that was waiting for it.
pub inline fn TailCalls.finish(edit self, frame: Size) {
  proved require @is_within(frame + 1)

  // Just this frame's waiters are dropped.
  claim @is_within(frame) and @waiters == (old @waiters)[..@waiters.size]
  claim every at, waiter in old @waiters { (at < @waiters.size) == (waiter.frame != frame) }

  while @streaks.last() is some(last) and last.frame == frame {
    invariant @streaks.size <= (old @streaks).size and @streaks == (old @streaks)[..@streaks.size]

    _ = @streaks.pop()
  }

  proof dropping_frame(old @streaks, @waiters, @streaks.size, frame)
  @waiters = proof_only(@waiters[..start(@streaks, @streaks.size)])
}

fn TailCalls.count_before(self, streak: Size) -> Size {
  if streak == 0 { 0 } else { @streaks[streak - 1].end }
}

// Returns what led to the activity in the innermost frame, given those in the others.
pub fn TailCalls.trail(self, outer: [Activity]) -> Trail {
  proved require @is_within(outer.size + 1)
  spec all = under_way(@waiters, outer)
  claim result.describes(all, all.size)

  var trail = Trail {}, streak = @streaks.size, frame = outer.size
  spec var done = 0
  while streak > 0 or frame > 0 {
    invariant every at in 0..streak { @streaks[at].frame <= frame }
    invariant every at in streak..@streaks.size { @streaks[at].frame >= frame }
    invariant trail.describes(all, done)
    invariant all[done..] == under_way(@waiters[..start(@streaks, streak)], outer[..frame])

    // Each streak of this frame has had a line of its own, as long as there was room.
    invariant every at in streak..@streaks.size {
      if @streaks[at].frame == frame and trail.more == 0 {
        trail.lines.size > at - streak
          and trail.lines[trail.lines.size - 1].activity == @streaks[streak].activity
      }
    }

    if streak > 0 and @streaks[streak - 1].frame == frame {
      streak -= 1
      count = @streaks[streak].end - @count_before(streak)
      trail.add(@streaks[streak].activity, count)
      proof streak_comes_next(@streaks, @waiters, outer[..frame], streak, all, done)
      spec done += count
    } else {
      proof frame_comes_next(@streaks, @waiters, outer[..frame], streak, all, done)
      frame -= 1
      trail.add(outer[frame], 1)
      spec done += 1
    }
  }

  trail
}
