// How the week's screen reads. The tests that measure it run in Chromium.
import test_tabs { BrowserTab, css, open_blank_tab, open_tab }
import server/scenarios { TestClient, anonymous }
import ../share/month_day { MonthDay }
import ../share/season { between, date }
import ../share/species { Details, Kind }
import ./entries { NewEntry }
import ./helpers { add_species, editor, joined, log_and_accept }
import ./main { play }
import ./guide

with scenarios, test_tabs

// ## The wheel's key

test "the week's wheel has a key" {
  play(() => {
    editor("eve").send(Server.entries.add_starter_guide())
    expect open_tab("/?week_of=2026-05-04").texts(css(".legend li"))
      == ["Flower", "Bird", "Insect", "Other animal", "That week"]
  })
}

// One kind's season starts in each month from February to July, and they all end in October.
fn add_every_kind(author: TestClient) {
  for i, kind in Kind.all {
    details = Details { name: "Common {kind.name}", kind, description: "Look by the river." }
    season = between("0{i + 2}-01", "10-31")
    _ = author.send(Server.entries.add(NewEntry { details, seasons: [season] }))
  }
}

// A ring and its line in the key get their color from the same class.
test "in every month, the key names just the colors that are on the wheel" {
  play(() => {
    add_every_kind(editor("eve"))
    tab = open_tab("/")
    expect tab.texts(css(".legend .week")) == ["This week"]
    for month in 1..=12 {
      tab.visit("/?week_of=2026-{month.zero_pad(2)}-15")
      drawn = Kind.all.filter(kind => tab.count(css(".ring.kind-{kind.name}")) > 0)
      expect drawn.size == if month <= 10 { min(month - 1, 6) } else { 0 }
      expect tab.count(css(".legend li:not(.week)")) == drawn.size
      for kind in drawn {
        expect tab.texts(css(".legend .kind-{kind.name}")) == [kind.label]
      }
    }
  })
}

// ## What's in view without scrolling

// The bar of links is at the top of a wide window, and covers the bottom of a narrow one.
fn expect_the_week_in_view(tab: BrowserTab, width: Int, height: Int) {
  tab.resize(width, height)
  bars = tab.bounding_boxes(css(".shell > header, .shell > header > nav"))
  var name = tab.bounding_boxes(css(".species-card h3"))[0]

  // A desktop keeps its look, which has room for two lines of a name.
  if width > 768 and height >= 576 { name.height = min(name.height, 46.0) }
  for box in tab.bounding_boxes(css(".dates, .overview nav a")) + [name] {
    expect box.height > 0.0 and 0.0 <= box.y and box.y + box.height <= F64(height)
    expect 0.0 <= box.x and box.x + box.width <= F64(width)
    expect not bars.any(bar => bar.overlaps(box))
  }

  expect not tab.overflows_horizontally(css("html"))
}

test "the dates, the buttons and a species are in view on a small phone, upright or sideways" {
  set_time_limit(3m)
  play(() => {
    (ann, eve) = (joined("ann"), editor("eve"))
    eve.send(Server.entries.add_starter_guide())
    summer = eve.send(Server.guide.list())
      .filter(it => not it.seasons.covers(MonthDay(date("2026-11-25"))))
    for listing in summer[0..4] { log_and_accept(ann, eve, listing.id, "2026-11-25") }

    for reader in [anonymous(), eve] {
      for address in ["/", "/?week_of=2026-05-04", "/?week_of=2027-01-04", "/?week_of=2027-05-03"] {
        tab = reader.open_tab(address)
        expect tab.count(css(".news li")) == 4
        for (width, height) in [
          (320, 553), (375, 553), (320, 568), (390, 800), (667, 375), (844, 390),
        ] {
          expect_the_week_in_view(tab, width, height)
        }

        tab.close()
      }
    }
  })
}

test "they're in view on common phones, for any reader and however long the key is" {
  set_time_limit(3m)
  play(() => {
    eve = editor("eve")
    add_every_kind(eve)
    for reader in [anonymous(), eve] {
      for address in ["/", "/?week_of=2026-01-20", "/?week_of=2026-09-15"] {
        tab = reader.open_tab(address)
        for (width, height) in [(390, 800), (390, 664), (360, 740)] {
          expect_the_week_in_view(tab, width, height)
        }

        tab.close()
      }
    }
  })
}

// The sizes are on each side of the style sheets' breaks. The week has the longest dates and all
// three buttons, and its one species has the longest heading over it, or every kind in the key.
test "they're in view in any window from 320 × 553 upright, or 667 × 375 sideways" {
  set_time_limit(3m)
  play(() => {
    eve = editor("eve")
    add_every_kind(eve)
    _ = add_species(
      eve,
      "Lesser spotted woodpecker of the northern and western woods",
      "01-10..01-20",
    )
    tab = open_blank_tab()
    if each(false, true) { tab.add_touch_screen() }  // Its buttons are taller.
    tab.visit(each("/?week_of=2026-12-28", "/?week_of=2026-09-15"))
    for width in [320, 359, 360, 430, 560, 667, 767, 768, 769, 932, 1151, 1152, 1280] {
      for height in [375, 479, 480, 553, 576, 640, 672, 704, 720, 792, 880] {
        if width >= 667 or height >= 553 { expect_the_week_in_view(tab, width, height) }
      }
    }
  })
}

test "a short desktop window shrinks the wheel, and a shorter one moves it below the species" {
  set_time_limit(2m)
  play(() => {
    editor("eve").send(Server.entries.add_starter_guide())
    tab = open_tab("/?week_of=2027-05-03")
    for (width, height, wheel_width, is_beside) in [
      (1280, 720, 368.0, true),
      (1280, 600, 264.0, true),
      (1280, 560, 192.0, false),
      (1024, 660, 192.0, false),
    ] {
      tab.resize(width, height)
      (wheel, heading) = (tab.bounding_box(css(".year-wheel")), tab.bounding_box(css("h1")))
      species = tab.bounding_box(css(".groups"))
      expect wheel.width == wheel_width and tab.is_visible(css(".lead")) == is_beside
      expect if is_beside {
        wheel.x >= heading.x + heading.width and wheel.y < heading.y
      } else {
        wheel.y >= species.y + species.height
      }
    }
  })
}
