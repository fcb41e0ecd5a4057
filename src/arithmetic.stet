// What the operators mean, in both languages.
import ./syntax { Constant, Operator }

pub table Problem  | message: Str {
  overflow         | "a number doesn't fit in 64 bits"
  division_by_zero | "division by zero"
}

// Division rounds down, so a remainder has the divisor's sign.
pub fn apply(operator: Operator, left: Int, right: Int) -> Constant {
  claim never panics

  // The answer is exact, and it's refused only if there's none or it doesn't fit.
  spec is_undefined = operator is :divide | :remainder and right == 0
  claim if is_undefined {
    fails Problem.division_by_zero
  } else if exact(operator, left, right) is :number(number)
      and not Int.min_value() <= number <= Int.max_value() {
    fails Problem.overflow
  } else {
    succeeds and match exact(operator, left, right) {
      :number(number) => result is :number(same) and same == number
      :truth(truth) => result == :truth(truth)
    }
  }

  if operator is :divide | :remainder and right == 0 { fail Problem.division_by_zero }
  match operator {
    :equal => :truth(left == right)
    :unequal => :truth(left != right)
    :less => :truth(left < right)
    :at_most => :truth(left <= right)
    :greater => :truth(left > right)
    :at_least => :truth(left >= right)
    :add => fitted(left.checked_add(right))
    :subtract => fitted(left.checked_sub(right))
    :multiply => fitted(left.checked_mul(right))
    :divide => fitted(if right == -1 { Int(0).checked_sub(left) } else { left.floor_div(right) })
    :remainder => :number(left.floor_mod(right))
  }
}

fn fitted(number: Int?) -> Constant { :number(number else fail Problem.overflow) }

spec type Exact = number(Int) | truth(Bool)

// The answer when numbers have no limit.
spec fn exact(operator: Operator, a: Int, b: Int) -> Exact {
  match operator {
    :equal => :truth(a == b)
    :unequal => :truth(a != b)
    :less => :truth(a < b)
    :at_most => :truth(a <= b)
    :greater => :truth(a > b)
    :at_least => :truth(a >= b)
    :add => :number(a + b)
    :subtract => :number(a - b)
    :multiply => :number(a * b)
    :divide => :number(rounded_down(a, b))
    :remainder => :number(a - b * rounded_down(a, b))
  }
}

spec fn rounded_down(a: Int, b: Int) -> Int {
  claim if b > 0 { b * result <= a < b * (result + 1) }
  claim if b < 0 { b * result >= a > b * (result + 1) }

  if b == 0 { return 0 }
  if a % b != 0 and (a < 0) != (b < 0) { a / b - 1 } else { a / b }
}

expect apply(:divide, -7, 2) == :number(-4)
expect apply(:divide, 7, -1) == :number(-7)
expect apply(:remainder, -7, 2) == :number(1)
expect apply(:remainder, 7, -2) == :number(-1)
expect apply(:remainder, Int.min_value(), -1) == :number(0)
expect apply(:remainder, 1, 0) fails :division_by_zero
expect apply(:divide, 1, 0) fails :division_by_zero
expect apply(:divide, Int.min_value(), -1) fails :overflow
expect apply(:add, Int.max_value(), 1) fails :overflow
expect apply(:subtract, Int.min_value(), 1) fails :overflow
expect apply(:multiply, 1 << 32, 1 << 31) fails :overflow
