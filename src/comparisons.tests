import ./helpers { digit_rows }

fn pairs_in(text: Str) -> List<(Int, Int, Int)> {
  fair_pairs(digit_rows(text)).map(pair => (pair.first, pair.second, pair.setting))
}

test pairs_in {
  ""            => []
  "111 111"     => []
  "111 122"     => []
  "111 121 122" => [(0, 1, 1), (1, 2, 2)]
  "11 31 21"    => [(0, 1, 0), (0, 2, 0), (1, 2, 0)]
}
