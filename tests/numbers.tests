import xpath { attribute, child, number }

test "numbers are written without an exponent" {
  expect number(42).build().expression == "42"
  expect number(Int.min_value()).build().expression == "-9223372036854775808"
  expect number(-2.5).build().expression == "-2.5"
  expect number(-0.0).build().expression == "-0"
  expect number(1.5e-7).build().expression == "0.00000015"
  expect number(1e21).build().expression == "1000000000000000000000"
}

test "every finite float is written exactly" (bits: u64) {
  value = F64.from_bits(bits)
  if not value.is_finite() { return }

  written = number(value).build().expression
  expect written.trim_prefix("-").bytes.all(byte => byte.is_digit() or byte == '.')
  expect written.to_float()?.bits() == bits
}

test "infinity and NaN are worked out" {
  expect number(F64.infinity()).build().expression == "1 div 0"
  expect number(-F64.infinity()).build().expression == "-1 div 0"
  expect number(2).times(F64.nan()).build().expression == "2 * (0 div 0)"
}

test "arithmetic keeps its grouping" {
  expect number(1).plus(2).times(3).build().expression == "(1 + 2) * 3"
  expect number(1).times(2).plus(3).build().expression == "1 * 2 + 3"
  expect number(1).minus(2).minus(-3).plus(4).build().expression == "1 - 2 - -3 + 4"
  expect number(1).minus(number(2).minus(3)).build().expression == "1 - (2 - 3)"
  expect number(8).divided_by(number(7).remainder(5)).build().expression == "8 div (7 mod 5)"
}

test "numbers are compared" {
  price = attribute("price").number()
  expect price.at_least(5).and(price.less_than(9.5)).build().expression
    == "number(@price) >= 5 and number(@price) < 9.5"

  expect child("a").count().greater_than(1).build().expression == "count(a) > 1"
  expect child("a").sum().at_most(1).build().expression == "sum(a) <= 1"
  expect number(1).equals(2).or(number(1).differs_from(2)).build().expression == "1 = 2 or 1 != 2"
  expect child("a").filter(attribute("n").equals(3)).build().expression == "a[@n = 3]"
}

test "each function of numbers has its XPath name" {
  text = child("a").string()
  expect text.number().floor().ceiling().round().build().expression
    == "round(ceiling(floor(number(a))))"

  expect text.substring(2, text.length()).build().expression == "substring(a, 2, string-length(a))"
  expect text.substring_from(2).build().expression == "substring(a, 2)"
  expect child("a").exists().number().string().build().expression == "string(number(boolean(a)))"
  expect text.length().build().result_type == :number
}
