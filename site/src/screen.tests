import test_tabs
import ./testing/player { open_studio }
import ./testing/readings { patches }

with test_tabs

// How many squares a pin's head is across, and a part's number is tall.
fn mark_sizes(width: Int, height: Int) -> (F64, F64) {
  tab = open_studio(width, height)
  tab.press("n")
  (2.0 * patches(tab, ".pin .head")[0].half_box.x, 2.0 * patches(tab, ".part-area")[0].half_box.y)
}

test "in a window up to 900 wide or 560 tall, pins and numbers are half as large again" {
  (pin, number) = mark_sizes(901, 561)
  expect (pin - 0.54).abs() < 0.005
  for (width, height) in [(900, 561), (901, 560)] {
    (larger_pin, larger_number) = mark_sizes(width, height)
    expect (larger_pin / pin - 1.5).abs() < 0.01 and (larger_number / number - 1.5).abs() < 0.01
  }
}
