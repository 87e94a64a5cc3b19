// A wording keeps its columns and indents, wherever it's shown.
import random
import test_tabs { BrowserTab, css }
import server/scenarios
import ../share/wording { Clause, Wording }
import ./fixtures { day, found_consortium, play }
import ./proposals

with scenarios, test_tabs

// Calls `check` with a selector for each place that shows a wording, on a desk and on a phone.
fn wherever_shown(text: Clause, check: fn(BrowserTab, Str)) {
  all = found_consortium()
  wording = Wording { title: "Fines", text }
  for _ in 1..=2 {
    _ = all.ashby.director.send(Server.proposals.propose(wording))
  }

  all.set_required(1, 2, day(1))
  for member in [all.ashby, all.brill] { member.ratify(1, day(1)) }
  _ = all.ashby.propose_replacement(1, "No fines")

  (director, secretary) = (all.corfe.director.open_tab("/"), all.secretary.open_tab("/"))
  for (tab, address, button, place) in [
    (secretary, "/", "", "#binding"),
    (director, "/terms/1", "", ".wordings"),
    (director, "/terms/3", "", "#changes .clause"),
    (director, "/terms/1", "Ratify this term", "dialog"),
    (secretary, "/terms/2", "Set the number", "dialog"),
  ] {
    tab.visit(address)
    if not button.is_empty() { tab.click(button) }
    for width in [1280, 390] {
      tab.resize(width, 800)
      check(tab, place)
      expect not tab.overflows_horizontally(css("html"))
      if place == "dialog" { expect not tab.overflows_horizontally(css("dialog")) }
    }
  }
}

test "a pasted fee table keeps its columns, and a subclause its indent" {
  set_time_limit(2m)
  lines = [
    "Item\tDay\tCap", "Interlibrary loan book\t0.25\t5.00", "DVD\t\t10.00", "",
    "1. Fines are waived:", "    a. for children", "a. for children",
  ]
  play(() => wherever_shown(Clause.of(lines.join("\n")) else never, (tab, place) => {
    [per_day, cap, quarter, five, ten] = ["Day", "Cap", "0.25", "5.00", "10.00"].map(
      text => tab.bounding_box(css("{place} td", text: text))
    ) else never
    expect quarter.x == per_day.x and five.x == cap.x and ten.x == cap.x and per_day.x < cap.x

    // The last line is there to measure the indent against.
    [indented, plain] = tab.bounding_boxes(css("{place} .line", text: "a. for children")) else never
    expect indented.x == plain.x and indented.width > plain.width + 12.0
    expect tab.bounding_box(css("{place} .line", text: "1. Fines are waived:")).y
      > ten.y + ten.height + 12.0
  }))
}

table Filling | text: Str {
  nothing     | ""
  fee         | "1,250.00"
  sentence    | "for each item that is lent to a member of another library, or to their household"
  long_word   | "https://library.example/policies/interlibrary_loans/fees_and_charges/2027/schedule_b"
}

// Measuring takes seconds, so this draws a few long wordings and not many short ones.
test "adjacent lines with as many tabs line up, and no line is lost or runs off the page" {
  set_time_limit(5m)
  var rng = random.new(each(1..=4)), rows = List<List<Text>>()
  for _ in 0..24 {
    var row = List<Text>()
    for _ in 0..=rng.below(4) { row.push(Filling.all[rng.below(Filling.all.size)].text) }
    rows.push(row)
  }

  text = Clause.of("Fees\n{rows.map(it => it.join("\t")).join("\n")}\nEnd") else never
  play(() => wherever_shown(text, (tab, place) => {
    pieces = css("{place} :is(td, .line)")
    expect tab.texts(pieces) == [Text("Fees")] + rows.flat_map(it => copy it) + [Text("End")]

    boxes = tab.bounding_boxes(pieces)
    var at = 1
    for n, row in rows {
      for column in 0..row.size {
        (box, previous) = (boxes[at + column], boxes[at + column - 1])
        if column == 0 {
          expect box.x == boxes[0].x and box.y > previous.y
        } else {
          expect box.x > previous.x + 12.0 and box.y == previous.y
        }

        if n > 0 and rows[n - 1].size == row.size {
          expect box.x == boxes[at + column - row.size].x
        }
      }

      at += row.size
    }
  }))
}
