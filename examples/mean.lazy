# Averages the numbers from 1 to n. It leaks, until `(s, c)` in the last line is `(!s, !c)`.
fun main(n) = mean(upto(1, n))
fun upto(a, b) = if a > b then [] else a :: upto(a + 1, b)
fun mean(xs) = case go(xs, (0, 0)) of (s, c) -> s / c
fun go(xs, acc) = case xs of
  | [] -> acc
  | x :: r -> case acc of (s, c) -> go(r, (s + x, c + 1))
