fn votes_of(pairs: [(F64, F64)]) -> List<Vote> {
  pairs.map(((value, weight)) => Vote { value, weight })
}

test "a quantile goes by weight, and not by how far off a value is" {
  votes = votes_of([(1e9, 1.0), (2.0, 2.0), (3.0, 6.0), (-1e9, 1.0)])
  expect quantile(votes, 0.0) == -1e9
  expect quantile(votes, 0.25) == 2.0
  expect quantile(votes, 0.5) == 3.0
  expect quantile(votes, 1.0) == 1e9
}

expect quantile([], 0.5) is none
