// These lemmas go from a Fraction's two numbers to its value.
part of fraction

proof fn textbook_rules(x: Fraction, y: Fraction) {
  (a, b, c, d) = (x.top.value(), x.bottom.value(), y.top.value(), y.bottom.value())
  claim x.value().below(y.value()) == (a * d < c * b)
  claim (x.value() == y.value()) == (a * d == c * b)

  ratio.order_of(a, b, c, d)
}

proof fn is_sum(sum: Fraction, x: Fraction, y: Fraction) {
  (a, b, c, d) = (x.top.value(), x.bottom.value(), y.top.value(), y.bottom.value())

  require sum.top.value() * (b * d) == (a * d + c * b) * sum.bottom.value()

  claim sum.value() == x.value().plus(y.value())

  ratio.sum_of(a, b, c, d)
  ratio.equality_of(sum.top.value(), sum.bottom.value(), a * d + c * b, b * d)
}

proof fn is_product(product: Fraction, x: Fraction, y: Fraction) {
  (a, b, c, d) = (x.top.value(), x.bottom.value(), y.top.value(), y.bottom.value())

  require product.top.value() * (b * d) == a * c * product.bottom.value()

  claim product.value() == x.value().times(y.value())

  ratio.product_of(a, b, c, d)
  ratio.equality_of(product.top.value(), product.bottom.value(), a * c, b * d)
}

proof fn inverse_undoes(x: Fraction, inverse: Fraction, y: Fraction) {
  (a, b, c, d) = (x.top.value(), x.bottom.value(), y.top.value(), y.bottom.value())

  require inverse.top.value() == d, inverse.bottom.value() == c

  claim x.value().times(inverse.value()).times(y.value()) == x.value()

  ratio.product_of(a, b, d, c)
  ratio.product_of(a * d, b * c, c, d)
  ratio.equality_of(a * d * c, b * c * d, a, b)
}
