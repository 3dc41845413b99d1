fn name_of(function: Function<F64>) -> Text { "{function}".cut('(').0 }

// The functions are generated from their type, so a new one fails this until it's in the list.
test "no function is left out of the list" (functions: List<Function<F64>>) {
  listed = every_function<F64>(exponents: [2.0], edges: [(0.0, 1.0)]).map(name_of)
  for function in functions { expect listed.has(name_of(function)) }
}
