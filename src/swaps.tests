import ./roles { roles }

test "a swap may stop the old chiller first or last, and pairs one with one" {
  expect roles("09:00 C-C start; {each("08:45", "09:15")} A-C stop") == ["C swaps A"]
  expect roles("09:00 C-C start; {each("08:44:59", "09:15:01")} A-C stop") == ["C extra"]
  expect roles("09:00 A-C stop; 09:05 C-C start; 09:06 D-C start") == ["C swaps A", "D extra"]
}

test "a restart, or a run that ends before the other, isn't a swap" {
  expect roles("09:00 A-C stop; 09:05 A-C start") == ["A extra"]
  expect roles("09:00 C-C start; 09:05 C-C stop; 09:10 A-C stop") == ["C extra"]
  expect roles("09:00 C-C start; 09:02 D-C start; 09:05 D-C stop") == ["C extra", "D extra"]
}
