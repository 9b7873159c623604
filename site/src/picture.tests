import test_tabs { css, open_tab }
import ./walls { Wall }

test "each picture shows its own hold's grip, holes, thumb catch and back" with test_tabs {
  tab = open_tab("/")
  for hold in Wall.cave.holds() {
    tile = ".candidate[data-hold={hold.name}]"
    screws = if hold.has(:screws) { 2 } else if hold.has(:both) { 1 } else { 0 }
    expect tab.count(css("{tile} .{hold.grip.name}")) == 1
    expect tab.count(css("{tile} .screw")) == screws
    expect (tab.count(css("{tile} .bolt")) == 1) == (hold.fixing is :bolt | :both)
    expect (tab.count(css("{tile} .thumb")) == 1) == (hold.thumb == :pinch)
    expect (tab.count(css("{tile} .hollow")) == 1) == (hold.back == :hollow)
  }
}
