test runs_text {
  [4]                         => "4"
  [5, 4, 4]                   => "4, 5"
  [3, 2, 1, 0]                => "0..=3"
  [0, 4, 5, 6, 8, 11, 14, 20] => "0, 4..=6, 8..=14 by 3, 20"
}
