import test_tabs { BrowserTab, css, open_tab, wait }
import ./puzzle_steps { bare_ground, press_place_one, progress }
import ./rules/classic { Classic }
import ./steps { album_count, first_cure, garden_size, stamp }

with test_tabs

test "the first visit shows a solved garden, and why it's refused" {
  tab = open_tab("/")
  expect tab.texts(css(".tape text")) == ["101", "94"]
  expect tab.texts(css(".stamp")) == ["Refused"]
  expect tab.texts(css(".objections li")) == ["Dev and Edith both have 15 × 15."]
  expect tab.count(css(".tie")) == 2
}

test "the plots' areas are added up, and come to the garden's" {
  tab = open_tab("/")
  expect tab.texts(css(".term b"))
    == ["52²", "49²", "42²", "30²", "29²", "16²", "15²", "15²", "13²", "3²", "9,494"]
  expect tab.texts(css(".term small"))
    == ["Hugo", "Jun", "Ada", "Cleo", "Bram", "Greta", "Dev", "Edith", "Femi", "Ines", "101 × 94"]
}

test "the README's first game runs as it's shown" {
  tab = open_tab("/")
  tab.set_frame_rate(4)
  expect garden_size(tab) == "101 × 94" and tab.is_visible("Dev and Edith both have 15 × 15.")
  tab.click(first_cure)
  expect (stamp(tab), garden_size(tab), album_count(tab)) == ("Approved", "65 × 47", "1")
  expect tab.texts(css(".term b")).join(" ") == "25² 24² 23² 22² 19² 17² 11² 6² 5² 3² 3,055"
  tab.click("Scramble it")
  expect tab.count(css(".piece")) == 10 and bare_ground(tab) == "3,055"
  tab.click("Pick up the 25")

  // The top right dot is here, in a picture that's 500 wide.
  tab.point_at(css("#ground"), 404.0, 96.0)
  expect progress(tab) == "The 25 would go 40 across and 0 down."
  tab.pointer_down()
  tab.pointer_up()
  expect bare_ground(tab) == "2,430"
  press_place_one(tab, 9)
  expect stamp(tab) == "Packed"
  tab.click("Album")
  expect tab.texts(css(".own :is(h3, .badge)")) == ["65 × 47", "Packed"]
}

test "an unknown address leads back to the garden" {
  tab = open_tab("/compost")
  tab.click("Go back to the garden.")
  expect tab.is_visible("Refused")
}

test "damaged saves don't stop the page" {
  tab = open_tab("/")
  tab.store(:local, "plan", `"A0011B0011"`)
  tab.store(:session, "own plan", `"A0011B0011"`)
  tab.store(:local, "album", `{"codes": ["weeds", "A0011B1021"]}`)
  tab.reload()
  expect garden_size(tab) == "101 × 94" and tab.texts(css(".tally")) == ["0"]
}

test "the shed can be repainted" {
  tab = open_tab("/")
  tab.click("Repaint the bicycle shed")
  expect tab.is_visible("The shed is now blue. Bram has resigned in protest.")
}

test "every screen fits a phone" {
  tab = open_tab("/album")
  tab.resize(each(340, 390), 700)
  for step in ["Sketch from 112 × 112", "Scramble it", "Album", "Commissions", "Commission 12"] {
    tab.click(step)
    expect not tab.overflows_horizontally(css("html"))
  }
}

fn is_in_sight(tab: BrowserTab, selector: Str) -> Bool {
  box = tab.bounding_box(css(selector))
  box.height > 0.0
    and box.x >= 0.0
    and box.y >= 0.0
    and box.x + box.width <= 390.0
    and box.y + box.height <= 800.0
}

fn open_on_phone(address: Str) -> BrowserTab {
  tab = open_tab(address)
  tab.resize(390, 800)
  tab.set_frame_rate(4)
  tab
}

test "a phone shows the stamp and the walls' size with the whole sketch" {
  tab = open_on_phone("/")
  expect tab.texts(css(".gist > *")) == ["Refused", "101 × 94"]
  expect ["nav", ".paper", ".gist"].all(part => is_in_sight(tab, part))
  tab.click(first_cure)
  wait(1s)
  expect tab.texts(css(".gist > *")) == ["Approved", "65 × 47"] and is_in_sight(tab, ".gist")
  expect not tab.bounding_box(css(".toast")).overlaps(tab.bounding_box(css(".gist")))
}

test "in a commission it shows the wish and the count too, even from far down the list" {
  (number, size) = each((4, "85 × 83"), (12, "306 × 457"))
  tab = open_on_phone("/commissions")
  tab.click("Commission {number}")
  expect tab.texts(css(".flips, .gist > *")) == ["0 flips", "Refused", size]
  expect ["nav", ".wish", ".flips", ".paper", ".gist", ".outcome"].all(
    part => is_in_sight(tab, part)
  )
}

test "the header is still one row on a phone" {
  tab = open_on_phone("/")
  (title, links) = (tab.bounding_box(css("h1")), tab.bounding_box(css("nav")))
  expect title.x + title.width <= links.x and links.y < title.y + title.height
}

test "clicking at random never breaks the page" {
  set_time_limit(120s)
  tab = open_tab(each("/", "/album", "/pack/{Classic.brooks.code}"))
  tab.set_frame_rate(4)
  tab.run_random_steps(80)
}

test "nor does it break a commission" {
  set_time_limit(120s)
  tab = open_tab("/commissions/4")
  tab.set_frame_rate(4)
  tab.run_random_steps(60)
}
