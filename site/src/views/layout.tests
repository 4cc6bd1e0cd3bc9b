// How the screens fit a phone, a tablet and a wider window. paper.tests has how they print.
import test_tabs { css, open_tab, role }
import ../rules/plan { Plan }
import ../rules/samples { example_without_boots, longest_names, small_plan, widest_supply }
import ../screens { Screen }
import ./browsing { open_with, ticker }

with test_tabs

test "every screen fits a phone" {
  set_time_limit(120s)
  tab = open_tab("/")
  tab.resize(360, 740)
  for screen in Screen.all {
    tab.click(role(:tab, screen.label))
    expect not tab.overflows_horizontally(css("html"))
  }
}

test "every column fits on a tablet" {
  set_time_limit(120s)
  tab = open_with(widest_supply(), screen: each(Screen.order, Screen.needs))
  for width in [820, 1024] {
    tab.resize(width, 1000)
    expect not tab.overflows_horizontally(css(".many-columns, input.figure"))
  }
}

test "a short screen's background reaches the bottom of the window" {
  set_time_limit(120s)
  tab = open_with(small_plan(), screen: :needs)
  tab.resize(1280, 1200)
  body = tab.bounding_box(css("body"))
  expect body.y == 0.0 and body.height == 1200.0
}

test "the budget's field shows all its decimals, on a phone or a wider screen" {
  set_time_limit(120s)
  tab = open_with(Plan { ..small_plan(), budget: 1_380_000.125 })
  for width in [360, 430, 768, 1024, 1280] {
    tab.resize(width, 740)
    expect not tab.overflows_horizontally("Budget")
  }
}

test "a kit's buttons stay where they are as the gap with the missing goods comes and goes" {
  set_time_limit(120s)
  tab = open_with(example_without_boots(380_000), screen: :kits)
  tab.resize(each(1024, 1280), 900)
  more = "One Winter boots more in Small kit"
  before = tab.bounding_box(more)
  tab.click(more)
  expect ticker(tab).last() == "All covered" and tab.bounding_box(more) == before
}

// On the other two screens, names are in fields, which scroll their own text.
test "no name covers a figure, or pushes one out of sight" {
  set_time_limit(5m)
  tab = open_with(
    longest_names(each("W", "Warm kit "), each(true, false)),
    screen: each(Screen.order, Screen.kits, Screen.packing),
  )

  for width in [360, 1280] {
    tab.resize(width, 800)
    expect not tab.overflows_horizontally(css("html, .panel, .sheet, .data-table, td, p"))
  }
}
