# The first n primes, from an endless list. The rest of each list has to stay delayed.
fun main(n) = take(n, sieve(from(2)))

fun from(n) = n :: from(n + 1)

fun take(n, xs) =
  if n == 0 then []
  else case xs of [] -> [] | x :: rest -> x :: take(n - 1, rest)

fun sieve(xs) = case xs of [] -> [] | p :: rest -> p :: sieve(without(p, rest))

fun without(p, xs) =
  case xs of
  | [] -> []
  | x :: rest -> if x % p == 0 then without(p, rest) else x :: without(p, rest)
