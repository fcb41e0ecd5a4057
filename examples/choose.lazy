# In a lazy language, a conditional can be an ordinary function. `choose` needs neither `yes` nor
# `no`, but it needs one of them, and that's enough to show that `factorial` needs `product`.
fun main(n) = (factorial(n, 1), choose(n >= 0, n, error("never computed")))

fun choose(test, yes, no) = if test then yes else no

fun factorial(n, product) = choose(n == 0, product, factorial(n - 1, product * n))
