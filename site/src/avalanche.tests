fn magnitude_of(cells: Int) -> Str {
  Avalanche { throw_number: 1, cells }.magnitude()?.name else "none"
}

expect [0, 1, 9, 10, 29].map(magnitude_of) == ["none", "tiny", "tiny", "small", "small"]

expect [30, 99, 100, 299, 300].map(magnitude_of)
  == ["medium", "medium", "large", "large", "enormous"]
