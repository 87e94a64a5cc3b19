import test_tabs { css }
import server/scenarios { becomes_true }
import ./fixtures { found_consortium, play, signed_in }

test "the grid counts the terms that bind each pair today, and leads to them"
    with scenarios, test_tabs {
  play(() => {
    all = found_consortium()
    _ = all.secretary.send(Server.libraries.add("Dent"))

    // Ashby and Brill ratify each today, and Corfe from the given day.
    for (title, required, corfe_starts) in [("All", 3, 1), ("Two", 2, 2), ("Short", 3, 2)] {
      _ = all.add_term(title, required, [(all.ashby, 1), (all.brill, 1), (all.corfe, corfe_starts)])
    }

    tab = all.ashby.director.open_tab("/libraries")
    expect tab.texts(css(".library-name small"))
      == ["Director: Ann", "Director: Bo", "Director: Cy", "No director yet"]
    expect tab.texts(css(".pair-cell")).join("|") == "|2|1|0|2||1|0|1|1||0|0|0|0|"
    tab.click("Corfe and Brill: 1 term")
    expect tab.is_visible("1 term binds Corfe and Brill today, March 1, 2027.")
  })
}

test "twelve libraries fit in a window 1280 pixels wide, and the grid says when some don't"
    with scenarios, test_tabs {
  play(() => {
    secretary = signed_in("secretary")
    for town in [
      "Aldridge", "Brampton", "Cranford", "Dunmowes", "Elmstead", "Fairford", "Garforth",
      "Hatfield", "Ilkeston", "Jedburgh", "Kemptown", "Lynmouth",
    ] {
      _ = secretary.send(Server.libraries.add("{town} Community College Library"))
    }

    tab = secretary.open_tab("/libraries")
    tab.resize(1280, 800)
    (box, columns) = (tab.bounding_box(css(".pairs")), tab.bounding_boxes(css(".pairs thead th")))
    expect columns.size == 13 and box.x + box.width <= 1280.0
    expect columns.all(it => box.x <= it.x and it.x + it.width <= box.x + box.width)
    expect not tab.overflows_horizontally(css(".pairs")) and tab.count(css("#more-columns")) == 0

    tab.resize(900, 800)
    expect becomes_true(5s, () => tab.count(css("#more-columns")) == 1)
    tab.resize(1280, 800)
    expect becomes_true(5s, () => tab.count(css("#more-columns")) == 0)

    tab.type("New library", "Marlow")
    tab.click("Add library")
    expect becomes_true(
      5s,
      () => tab.is_visible(
        "The grid has 13 libraries, which is more than fit here. Scroll it sideways to see the rest."
      ),
    )
  })
}
