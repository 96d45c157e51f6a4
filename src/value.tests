import ./samples { value_of }

expect value_of("1 2").negated() == value_of("-1 -2")
expect value_of("1 2").conjugate() == value_of("1 -2")
expect value_of("1 2").plus(value_of("0.5 -2")) == value_of("1.5")
expect not value_of("0 1").is_zero()
expect "{value_of("1.5 -2")} {value_of("0 2")} {value_of("3 0")}" == "1.5-2i 0+2i 3"
