# Adds up the second number of each row. It fails, since the last row has only one.
fun main() = total(seconds([[1, 2], [3, 4], [5]]), 0)

fun head(xs) = case xs of [] -> error("empty list") | x :: _ -> x

fun tail(xs) = case xs of [] -> error("empty list") | _ :: r -> r

fun second(xs) = head(tail(xs))

fun seconds(rows) = case rows of [] -> [] | row :: rest -> second(row) :: seconds(rest)

fun total(xs, sum) = case xs of [] -> sum | x :: r -> total(r, sum + x)
