import test_tabs { css, open_tab }
import ./helpers { piece }
import ./invented { invented_gym }

test "each picture shows its own hold's grip, holes, thumb catch and back" with test_tabs {
  tab = open_tab("/")
  for hold in invented_gym().holds_on("The Cave") {
    tile = ".candidate[data-hold={hold.id}]"
    screws = if hold.has(:screws) { 2 } else if hold.has(:both) { 1 } else { 0 }
    expect tab.count(css("{tile} .{hold.feel.grip.name}")) == 1
    expect tab.count(css("{tile} .screw")) == screws
    expect (tab.count(css("{tile} .bolt")) == 1) == (hold.feel.fixing is :bolt | :both)
    expect (tab.count(css("{tile} .thumb")) == 1) == (hold.feel.thumb == :pinch)
    expect (tab.count(css("{tile} .hollow")) == 1) == (hold.feel.back == :hollow)
  }
}

test "a picture has its set's color and surface" with test_tabs {
  tab = open_tab("/")
  expect tab.count(css("[data-hold=bagel] .color-yellow [fill='url(#grit)']")) == 1
  expect tab.count(css("[data-hold=conch] .color-blue [fill='url(#gloss)']")) == 1
  expect tab.count(css("[data-hold=dowel] .color-timber [fill='url(#grain)']")) == 1
}

test "a bigger hold is drawn bigger, and more fingers get a wider grip" {
  (pebble, cobble, erratic) =
    (sketch.of(piece(:pebble)), sketch.of(piece(:cobble)), sketch.of(piece(:erratic)))
  expect pebble.scale < cobble.scale < erratic.scale
  expect pebble.grip_reach < cobble.grip_reach < erratic.grip_reach
}
