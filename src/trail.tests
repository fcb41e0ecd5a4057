import random
import ./plain_trail

test "a row that runs through several frames is one line" {
  var calls = TailCalls()
  calls.note(0, :delay_in(1))
  calls.note(0, :call(1))
  calls.note(1, :call(1))
  calls.note(1, :call(2))
  expect calls.trail([:call(1)]).lines.map(line => (line.activity, line.count))
    == [(:call(2), 1), (:call(1), 3), (:delay_in(1), 1)]

  calls.finish(1)
  expect calls.trail([]).lines.map(line => (line.activity, line.count))
    == [(:call(1), 1), (:delay_in(1), 1)]
}

test "a long loop through several functions keeps few streaks, and counts every call" {
  var calls = TailCalls()
  for step in 0..100_000 {
    calls.note(0, :call(step % 3))
    expect calls.streaks.size <= 20
  }

  trail = calls.trail([])
  expect trail.lines == List.filled_by(10, at => Line { activity: :call((9 - at) % 3), count: 1 })
  expect trail.more == 99_990
}

// Some runs make dozens of tail calls in each frame, and come back to it from those above.
test "the trail is always the one that a full list gives" (seed: u64) {
  var rng = random.new(seed), calls = TailCalls(), frames: List<List<Activity>> = [[:call(0)]]
  tail_call_odds = 1 + rng.below(30)
  functions = 1 + rng.below(3)
  for _ in 0..200 {
    top = frames.size - 1
    function = rng.below(functions)
    if rng.below(tail_call_odds) > 0 {
      calls.note(top, frames[top][frames[top].size - 1])
      frames[top].push(:call(function))
    } else if top > 0 and rng.below(2) == 0 {
      calls.finish(top)
      _ = frames.pop()
    } else {
      frames.push([if rng.below(3) == 0 { :delay_in(function) } else { :call(function) }])
    }

    outer = frames[..frames.size - 1].map(frame => frame[frame.size - 1])
    expect calls.trail(outer) == plain_trail.of(frames.flat_map(frame => frame))
  }
}
