import test_tabs { BoundingBox, becomes_true, css, open_tab, wait }
import ../helpers/offices { record_season, sell_shrewdly }
import ../helpers/pixels { color_at, house_pixel, map, pixel_of, press_at }
import ../helpers/playing { open_office, price_slider, resume }
import ../rules/office { Office }
import ../rules/settlement { Split }
import ../rules/world { World }

with test_tabs

test "a roof's color says who insures it" {
  tab = open_office()
  roofs = [48, 49, 52].map(id => house_pixel(tab, id))
  expect roofs.map(roof => color_at(tab, map, roof)) == ["#55627f", "#55627f", "#b5654a"]
  tab.click("Cover Nutmeg Lane")
  expect roofs.map(roof => color_at(tab, map, roof)) == ["#f7b733", "#55627f", "#f7b733"]
}

test "a press chooses an island, a drag doesn't, and a press on the sea lets it go" {
  tab = open_tab("/")
  beach = house_pixel(tab, 45, y: -30.0)
  tab.point_at(css(map), beach.x - 60.0, beach.y)
  tab.pointer_down()
  tab.point_at(css(map), beach.x, beach.y)
  tab.pointer_up()
  expect tab.is_visible("Choose an island for your first office.")

  press_at(tab, map, beach)
  expect tab.texts(css(".map-card h2")) == ["Conch Key"]
  press_at(tab, map, at(450.0, 30.0))
  expect tab.is_visible("Choose an island for your first office.")
}

test "the islands' signs follow the zoom, and Show all brings them back" {
  tab = open_tab("/")
  before = tab.bounding_box("Tamarind")
  tab.click("Zoom in")
  expect tab.bounding_box("Tamarind").y > before.y + 100.0
  tab.click("Show all")
  expect tab.bounding_box("Tamarind") == before
}

test "on a large phone that's held sideways, a finger can choose the westernmost island" {
  tab = open_tab("/")
  tab.resize(932, 430)
  tab.tap("Marigold")
  expect tab.texts(css(".map-card h2")) == ["Marigold"]
}

// Its briefing has news of prices, the rate and the limit, a refusal, a cheap policy, bargains and
// advice.
fn office_with_long_briefing() -> Office {
  world = World(2)
  var office = Office(2)
  sell_shrewdly(edit office, world, 2, 50)
  record_season(edit office, policies: 12, claims: Split { backer: 1 }, grade: :a)
  for house in 28..37 { office.follow(:withdraw(house), world) }
  office.follow(:set_price(38, 99_999), world)
  office.follow(:set_price(39, 9), world)
  office
}

test "a card that can't be closed hides no island's sign, in a window of any size" {
  set_time_limit(120s)
  (office, lines) = each((Office(2), 0), (office_with_long_briefing(), 7))
  tab = resume(office)
  expect tab.count(css(".map-card li")) == lines

  var crowded = List<(Int, Int)>()
  for width in [390, 900, 901, 1024, 1280] {
    for height in [360, 430, 500, 540, 541, 600, 800] {
      tab.resize(width, height)
      card = tab.bounding_box(css(".map-card"))
      middles = tab.bounding_boxes(css(".sign")).map(sign => BoundingBox {
        x: sign.x + sign.width / 2.0,
        y: sign.y + sign.height / 2.0,
        width: 1.0,
        height: 1.0,
      })

      if middles.any(middle => middle.overlaps(card)) { crowded.push((width, height)) }
    }
  }

  expect crowded == []
}

test "a bargain is marked in green, and a refusal in red" {
  tab = open_office()
  tab.resize(2400, 1800)
  mark = house_pixel(tab, 48, x: 9.0, y: -13.5)
  tab.click("1 Nutmeg Lane")
  expect color_at(tab, map, mark) != "#d6ff7a"

  // Shutters bring its average claims down to $2,245, which is under half of its top price.
  tab.click("Fit shutters, $3,800")
  expect color_at(tab, map, mark) == "#d6ff7a"
  tab.type(price_slider, "6000")
  expect color_at(tab, map, mark) == "#f2555f"
}

test "the sea on a storm's track is under its ring, then its clear eye, then its ring again" {
  set_time_limit(180s)
  tab = open_office()

  // The spot is near land, where the storm moves slowly, and just off its dotted line.
  spot = pixel_of(tab, World(2).seasons[0].storms[2].center_at(0.47) + at(0.0, 8.0))
  tab.set_frame_rate(4)
  tab.click("Let the storms come")
  expect becomes_true(20s, () => tab.is_visible("Conrad"))

  tab.set_frame_rate(15)
  var seen = List<Text>()
  for _ in 0..60 {
    wait(67ms)
    color = tab.color_at(css(map), spot.x, spot.y)
    is_ring = color.r > 240 and color.g < 200
    if not is_ring and color.r >= 130 { continue }  // This is cloud.
    part = if is_ring { "ring" } else { "sea" }
    if seen.last() != part { seen.push(part) }
  }

  expect seen == ["sea", "ring", "sea", "ring", "sea"]
}

test "a past storm's track is bolder for an island that it struck, and gone for one that it missed" {
  world = World(2)
  strongest = world.past_hurricanes_at(world.islands[3].center).max_by(it => it.peak_wind)
  storm = strongest else panic("Conch Key has had hurricanes")
  tab = open_tab("/")
  tab.resize(2400, 1800)
  spot = pixel_of(tab, storm.center_at(0.65))
  usual_red = tab.color_at(css(map), spot.x, spot.y).r
  tab.click("Conch Key")
  expect tab.color_at(css(map), spot.x, spot.y).r > usual_red + 20
  tab.click("Marigold")
  expect tab.color_at(css(map), spot.x, spot.y).r < usual_red - 20
}
