import test_tabs { css, open_tab, role, wait }
import ./layout { point }
import ./page/stage { Twin }
import ./viewer { brightest_near, color_at, draw, open_with_gpu }

with test_tabs

test "without WebGPU, the page says so" {
  tab = open_tab("/")
  wait(100ms)
  expect tab.texts(role(:alert)) == ["This page needs WebGPU to draw the city."]
  expect tab.texts(css("h2")) == ["No meters", "With meters"]
}

test "both cities have warm homes, blue offices, green parks and a lake" {
  set_time_limit(3m)
  tab = open_with_gpu()
  draw(tab)
  for twin in Twin.all {
    homes = brightest_near(tab, twin, point(0.66, 71.5))
    offices = brightest_near(tab, twin, point(0.215, 118.5))
    park = brightest_near(tab, twin, point(0.69, 140.5))
    lake = color_at(tab, twin, point(0.5, 28))
    expect homes.r > homes.b + 40 and homes.r > 110
    expect offices.b > offices.r + 40 and offices.b > 110
    expect park.g > park.r + 10 and park.g > park.b
    expect lake.b > lake.r + 10
  }
}
