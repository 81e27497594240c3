import random
import test_tabs { BoundingBox, BrowserTab, css }
import ../pages { open_plan }
import ../rules/examples { Example }
import ../rules/obstacle { Kind }
import ../rules/plan { Plan }
import ../rules/samples { flat_plan, hill_with, lopsided_plan, thing }

with test_tabs

fn drawn(tab: BrowserTab, selector: Str, attribute: Str) -> Text {
  tab.attribute(css("#side-view {selector}"), attribute) else panic("it has no {attribute}")
}

// Here a metre along is 3.9 units from x = 110, and a metre up is 32 units from y = 384.
test "everything is drawn where the plan puts it" {
  tab = open_plan(lopsided_plan())
  expect ["x1", "y1", "x2", "y2"].map(name => drawn(tab, ".sight", name))
    == ["110", "188.8", "890", "96"]
  expect drawn(tab, ".ground", "points").contains("870.5,384 890,224 1009,224")
  expect drawn(tab, "[data-end=bar]", "transform") == "translate(890 224)"
  expect drawn(tab, "[data-end=bar] .grip", "transform") == "translate(0 -128)"
  expect drawn(tab, ".outline", "points").starts_with("734,256 ")
  expect drawn(tab, ".outline", "points").contains("812,256 812,384")

  // Halfway along, the oval runs from 6.58 m up to 8.52 m.
  expect drawn(tab, ".oval", "points").contains(" 500,173.4 ")
  expect drawn(tab, ".oval", "points").contains(" 500,111.4 ")

  // The gauge runs from the oval at 7.64 m down to the crowd at 4 m.
  expect drawn(tab, ".gauge", "d") == "M728 139.5h12h-6V256h-6h12"
  expect tab.has_text(css(".hint"), "at 8.2 times the scale")
}

// Here a metre along is 1.95 units from x = 110, and 34 m of height are drawn from y = 384 up to 0.
test "the relay and both ovals are drawn, and only the one that's blocked is red" {
  tab = open_plan(hill_with(:trees, 290, 310, 530, (4, none)))
  sights = ["office", "bar"].map(end => {
    ["x1", "y1", "x2", "y2"].map(name => drawn(tab, "[data-beam={end}] .sight", name)).join(" ")
  })

  expect sights == ["110 316.2 500 112.9", "500 112.9 890 316.2"]
  expect drawn(tab, "#relay", "transform") == "translate(500 180.7)"
  expect drawn(tab, "#relay .grip", "transform") == "translate(0 -67.8)"
  expect tab.texts(css("#relay text")) == ["6.0 m", "Relay"] and tab.count(css(".antenna")) == 4

  // Halfway along the bar's hop, its oval's underside is at 14.03 m.
  expect drawn(tab, "[data-beam=bar] .oval", "points").contains(" 695,225.5 ")
  expect drawn(tab, ".beam.blocked", "data-beam") == "bar"
  expect tab.texts(css(".tightest text")) == ["0.27 m too high"]
  expect tab.count(css(".small-oval")) == 10 and tab.count(css(".small-oval.blocked")) == 1
}

test "on a slope, a truck is drawn level and a crowd is drawn following it" {
  var plan = flat_plan()
  plan.field.sketch((20, 0), (24, 200))
  (kind, top) = each(
    (Kind.truck, "500,224 519.5,224 539,224 558.5,224 578,224"),
    (Kind.crowd, "500,288 519.5,272 539,256 558.5,240 578,224"),
  )
  plan.field.add(thing(kind, 100, 300, 0))
  expect drawn(open_plan(plan), ".outline", "points")
    == "{top} 578,320 558.5,336 539,352 519.5,368 500,384"
}

test "each speed's arrow is on the side that sends, and points at the other" {
  tab = open_plan(lopsided_plan())
  (left, right) = (".speed[transform='translate(334 23)']", ".speed[transform='translate(666 23)']")
  expect tab.texts(css(left)) == ["To bar: 60 Mbit/s"]
  expect drawn(tab, "{left} path", "transform") == "scale(1 1)"
  expect tab.texts(css(right)) == ["To office: 100 Mbit/s"]
  expect drawn(tab, "{right} path", "transform") == "scale(-1 1)"
}

test "the mark at the tightest point isn't drawn through the Valley stage's caption" {
  tab = open_plan(Example.valley.plan())
  caption = tab.bounding_box(css(".caption .name", text: "Valley stage"))
  expect not caption.overlaps(tab.bounding_box(css(".gauge")))
}

// Each caption is whole, off the mark and its dotted line, and still over or beside its obstacle.
fn expect_readable_captions(tab: BrowserTab) {
  (drawing, gauge) = (tab.bounding_box(css("#side-view")), tab.bounding_box(css(".gauge")))
  reading = tab.bounding_box(css(".tightest rect"))
  mark = BoundingBox { ..gauge, height: reading.y - gauge.y }
  outlines = tab.bounding_boxes(css(".outline"))
  for index, caption in tab.bounding_boxes(css(".caption")) {
    expect not caption.overlaps(mark)
    expect drawing.x <= caption.x and caption.x + caption.width <= drawing.x + drawing.width
    middle = outlines[index].x + outlines[index].width / 2.0
    expect (caption.x + caption.width / 2.0 - middle).abs() <= caption.width + 20.0
  }
}

test "no example has a caption under the mark, on any day, on a desk or a phone" {
  set_time_limit(2m)
  tab = open_plan(each(Example.meadow, Example.valley, Example.ridge).plan())
  tab.resize(each(1280, 360), 800)
  for day in 0..5 {
    tab.click(css("[data-day='{day}']"))
    expect_readable_captions(tab)
  }
}

test "a caption keeps off the mark, whatever its name and wherever its obstacle stands" {
  set_time_limit(2m)
  var rng = random.new(u8(each(0..12))), plan = flat_plan()
  names = ["A", "Main stage", "WWW MEGA WOMB", "Second-hand record stall", "メインステージ"]
  near = [15, 85, 150][rng.below(3)]
  for _ in 0..4 {
    (start, height, arrives) = (near + rng.below(15), 100 + rng.below(450), rng.below(6))
    (name, width) = (names[rng.below(5)], 4 + rng.below(20))
    plan.field.add(thing(:truck, start, height, arrives, width: width, name: name))
  }

  tab = open_plan(plan)
  for width in [1280, 360] {
    tab.resize(width, 800)
    for day in [0, 4] {
      tab.click(css("[data-day='{day}']"))
      expect_readable_captions(tab)
    }
  }
}

// The masts' captions and the mark's reading are whole, and keep off each other. No obstacle's
// caption is on the relay or on the mark.
fn expect_readable_relay(tab: BrowserTab) {
  drawing = tab.bounding_box(css("#side-view"))
  labels = tab.bounding_boxes(css(".height, [data-end] .place, .tag, .tightest rect"))
  for index, label in labels {
    expect labels[..index].all(other => not other.overlaps(label))
    expect drawing.x <= label.x and label.x + label.width <= drawing.x + drawing.width
  }

  expect not tab.bounding_box(css("#relay .height")).overlaps(tab.bounding_box(css(".gauge")))
  in_the_way = tab.bounding_boxes(css("#relay :is(.mast, .antenna, .height, .tag), .gauge"))
  for caption in tab.bounding_boxes(css(".caption")) {
    expect in_the_way.all(other => not other.overlaps(caption))
    expect drawing.x <= caption.x and caption.x + caption.width <= drawing.x + drawing.width
  }
}

// A relay on flat ground, and something of a height right beside it.
fn crowded_relay(length: Int, position: Int, height: Int) -> Plan {
  var plan = flat_plan()
  plan.field.set_length(length)
  plan.add_relay()
  plan.move_relay(position)
  start = if position * 2 < length { position + 1 } else { position - 21 }
  plan.field.add(thing(:stage, start, height, 1, name: "Second stage"))
  plan
}

test "the relay's captions can be read wherever it stands, on a desk or a phone" {
  set_time_limit(3m)
  var example = Example.beacon.plan()
  example.add_relay()
  tab = open_plan(
    each(
      example,
      hill_with(:truck, 184, 200, 300, (3, 3)),
      hill_with(:marquee, 250, 270, 300, (1, none)),
      crowded_relay(200, 100, 300),
      crowded_relay(200, 100, 900),
      crowded_relay(200, 180, 500),
      crowded_relay(1000, 20, 300),
      crowded_relay(1000, 980, 900),
    )
  )
  for width in [1280, 360] {
    tab.resize(width, 800)
    for day in [0, 3] {
      tab.click(css("[data-day='{day}']"))
      expect_readable_relay(tab)
    }
  }
}
