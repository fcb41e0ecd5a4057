// Why the streaks that are kept give the same trail as a list of every tail call would.
part of trail

spec fn start(streaks: [Streak], at: Int) -> Int {
  if 0 < at <= streaks.size { streaks[at - 1].end } else { 0 }
}

spec fn are_in_order(streaks: [Streak]) -> Bool {
  (every streak in streaks { streak.end > 0 }) and every i in 0..streaks.size {
    every j in 0..i {
      streaks[j].end < streaks[i].end
        and streaks[j].frame <= streaks[i].frame
        and if j == i - 1 and streaks[j].frame == streaks[i].frame {
          streaks[j].activity != streaks[i].activity
        }
    }
  }
}

// Says that the streak has too many after it in its frame to be shown.
spec fn is_hidden(streaks: [Streak], at: Int) -> Bool {
  0 <= at and at + 10 < streaks.size and streaks[at + 10].frame == streaks[at].frame
}

// Says that each waiter is counted by one streak, which has its activity if it can be shown.
spec fn stand_for(streaks: [Streak], waiters: [Waiter]) -> Bool {
  start(streaks, streaks.size) == waiters.size and every at, streak in streaks {
    every k, waiter in waiters {
      if start(streaks, at) <= k < streak.end {
        waiter.frame == streak.frame
          and (waiter.activity == streak.activity
            or (is_hidden(streaks, at) and k < streak.end - 1))
      }
    }
  }
}

proof fn waiters_come_next(waiters: [Waiter], outer: [Activity], from: Int, to: Int) {
  require 0 <= from <= to <= waiters.size
  require every k in from..to { waiters[k].frame == outer.size }

  spec all = under_way(waiters[..to], outer)
  claim to - from <= all.size and all[to - from..] == under_way(waiters[..from], outer)
  claim every at in 0..to - from { all[at] == waiters[to - 1 - at].activity }

  if from < to { waiters_come_next(waiters, outer, from, to - 1) }
}

proof fn streak_comes_next(
  streaks: [Streak],
  waiters: [Waiter],
  outer: [Activity],
  at: Int,
  all: [Activity],
  done: Int,
) {
  require are_in_order(streaks), stand_for(streaks, waiters)
  require 0 <= at < streaks.size, streaks[at].frame == outer.size
  require 0 <= done <= all.size, all[done..] == under_way(waiters[..start(streaks, at + 1)], outer)

  spec count = streaks[at].end - start(streaks, at)
  claim done + count <= all.size
    and all[done + count..] == under_way(waiters[..start(streaks, at)], outer)
  claim count > 0 and all[done] == streaks[at].activity
  claim is_hidden(streaks, at) or every k in done..done + count { all[k] == streaks[at].activity }

  waiters_come_next(waiters, outer, start(streaks, at), streaks[at].end)
}

proof fn frame_comes_next(
  streaks: [Streak],
  waiters: [Waiter],
  outer: [Activity],
  at: Int,
  all: [Activity],
  done: Int,
) {
  require are_in_order(streaks), stand_for(streaks, waiters)
  require 0 <= at <= streaks.size, outer.size > 0, at == 0 or streaks[at - 1].frame != outer.size

  spec left = waiters[..start(streaks, at)]

  require 0 <= done <= all.size, all[done..] == under_way(left, outer)

  claim done < all.size and all[done] == outer[outer.size - 1]
  claim all[done + 1..] == under_way(left, outer[..outer.size - 1])
}

proof fn is_counted(streaks: [Streak], count: Int, k: Int) {
  require 0 <= count <= streaks.size, 0 <= k < start(streaks, count)
  claim any at in 0..count { start(streaks, at) <= k < streaks[at].end }

  if k < start(streaks, count - 1) { is_counted(streaks, count - 1, k) }
}

proof fn dropping_frame(streaks: [Streak], waiters: [Waiter], kept: Int, frame: Int) {
  require are_in_order(streaks), stand_for(streaks, waiters), 0 <= kept <= streaks.size
  require every at, streak in streaks {
    if at < kept { streak.frame < frame } else { streak.frame == frame }
  }

  spec end = start(streaks, kept)
  claim end <= waiters.size and stand_for(streaks[..kept], waiters[..end])
  claim every k in 0..waiters.size { (k < end) == (waiters[k].frame != frame) } by {
    is_counted(streaks, streaks.size, k)
  }
}

proof fn removing_hidden(streaks: [Streak], waiters: [Waiter]) {
  require are_in_order(streaks), stand_for(streaks, waiters), streaks.size >= 21

  spec from = streaks.size - 21

  require streaks[from].frame == streaks[from + 20].frame
  require from == 0 or streaks[from - 1].frame < streaks[from].frame

  spec kept = streaks[..from] + streaks[from + 10..]
  claim are_in_order(kept) and stand_for(kept, waiters)

  prove every k in 0..waiters.size {
    if start(streaks, from) <= k < streaks[from + 10].end {
      waiters[k].frame == streaks[from].frame
    }
  }
}
