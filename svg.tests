// Charts and writing need an alphabet, so their tests are in tests/.
import ./tests/helpers { path }

test "a path moves only when the pen lifts" {
  expect path_data([path(0, 0, [:down]), path(0, 1, [:up_right]), path(2, 2, [:left])])
    == "M0 0l0 1l1 -1M2 2l-1 0"
}

test "four curves make a circle, either way around" {
  clockwise = path(1, 0, [:curve_right_down, :curve_down_left, :curve_left_up, :curve_up_right])
  other_way = path(1, 0, [:curve_left_down, :curve_down_right, :curve_right_up, :curve_up_left])
  expect path_data([clockwise]).count("a1 1 0 0 1 ") == 4
  expect path_data([other_way]).count("a1 1 0 0 0 ") == 4
}
