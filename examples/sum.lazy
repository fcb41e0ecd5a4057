# Adds up the numbers from 1 to n. Run lazily, `total` grows into a chain of n postponed additions.
fun main(n) = sum(upto(1, n), 0)

fun upto(low, high) = if low > high then [] else low :: upto(low + 1, high)

fun sum(xs, total) =
  case xs of
  | [] -> total
  | x :: rest -> sum(rest, total + x)
