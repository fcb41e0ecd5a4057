// Why the parts of an expression have their verdicts. Most reasons turn out not to count, so a walk
// only links them together, and those that it ends up with are gathered afterward.
import bitset { BitSet }
import ./beliefs { Assumption }
import ./syntax { FunctionId, Slot }

// A call that nothing is believed of, with the arguments that are stuck.
pub data Question { function: FunctionId, stuck: BitSet }

// The reasons that counted for a verdict.
pub data Grounds {
  rests_on: List<Assumption>,  // if it's stuck
  questions: List<Question>,   // if it's open, in the order that they came up
  is_used: List<Bool>,         // if it returns, for each parameter
  has_reached_limit: Bool,     // if it only returns for lack of room to ask
}

pub type Reason =
  | plain            // The verdict follows from the expression and the group alone.
  | parameter(Slot)  // It uses this parameter, which isn't stuck.
  | step(Size)       // a position in `Reasons.steps`

// A step only points at earlier ones, and all the uses of a `let` share one.
type Step =
  | assumption(Assumption)
  | question(Size)  // a position in `Reasons.questions`
  | limit
  | both(Reason, Reason)
  | all(from: Size, to: Size)  // a range of `Reasons.listed`

pub type Reasons {
  steps: List<Step> = [],
  listed: List<Reason> = [],
  questions: List<Question> = [],
}

pub fn Reasons.new() -> Reasons { Reasons {} }

pub fn Reasons.assumption(edit self, assumption: Assumption) -> Reason {
  @add(:assumption(assumption))
}

pub fn Reasons.question(edit self, take question: Question) -> Reason {
  @questions.push(question)
  @add(:question(@questions.size - 1))
}

pub fn Reasons.limit(edit self) -> Reason { @add(:limit) }

pub inline fn Reasons.both(edit self, first: Reason, second: Reason) -> Reason {
  if first is :plain { return second }
  if second is :plain { first } else { @add(:both(first, second)) }
}

// Joins the reasons that the slots have, which are all below `count`.
pub fn Reasons.of_slots(
  edit self,
  slots: BitSet,
  count: Size,
  reason_at: fn(Slot) -> Reason,
) -> Reason {
  from = @listed.size
  slots.each_in(0, count, slot => {
    reason = reason_at(slot)
    if reason is not :plain { @listed.push(reason) }
  })

  if @listed.size == from { :plain } else { @add(:all(from, @listed.size)) }
}

inline fn Reasons.add(edit self, step: Step) -> Reason {
  @steps.push(step)
  :step(@steps.size - 1)
}

type Counted { parameters: List<Bool>, steps: List<Bool> }

inline fn Counted.add(edit self, reason: Reason) {
  match reason {
    :plain => {}
    :parameter(slot) => @parameters[slot] = true
    :step(at) => @steps[at] = true
  }
}

// Follows the links back from the reason that a walk ended with.
pub fn Reasons.gather(self, last: Reason, parameters: Size) -> Grounds {
  var rests_on = List<Assumption>(), questions = List<Question>(), has_reached_limit = false
  var counted = Counted {
    parameters: List.filled(parameters, false),
    steps: List.filled(@steps.size, false),
  }

  counted.add(last)
  for at, step in reverse @steps {
    if not counted.steps[at] { continue }
    match step {
      :assumption(assumption) => rests_on.push(assumption)
      :question(question) => questions.push(@questions[question])
      :limit => has_reached_limit = true
      :both(first, second) => {
        counted.add(first)
        counted.add(second)
      }
      :all(from, to) => for reason in @listed[from..to] { counted.add(reason) }
    }
  }

  questions.reverse()
  Grounds { rests_on, questions, is_used: counted.parameters, has_reached_limit }
}
