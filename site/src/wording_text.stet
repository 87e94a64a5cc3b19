// A term's words, laid out as they were typed or pasted. Show a wording only through this.
import ../../share/legible { set_apart }
import ../../share/wording { Wording }

// A word that's longer than this may be split, so that it doesn't push other columns out of sight.
// Shorter ones never are, since half of an amount could be misread.
const longest_whole_word = 20

pub view WordingText(text: Str) {
  <div class="typed">
    for i, lines in runs(text) key i {
      if lines[0].has('\t') {
        <Columns lines={lines}/>
      } else {
        for n, line in lines key n { <div class="line">{line}</div> }
      }
    }
  </div>
}

// The same under its title, as a dialog quotes it.
pub view QuotedWording(wording: Wording, look: Literal = "small") {
  <blockquote class="clause {look}">
    <strong>{set_apart(wording.title)}</strong><WordingText text={wording.text}/>
  </blockquote>
}

view Columns(lines: List<Text>) {
  <div class="tabbed">
    <table>
      <tbody>
        for row, line in lines key row {
          <tr>
            for column, cell in line.split('\t').list() key column {
              <td class.splittable={has_long_word(cell)}>{cell}</td>
            }
          </tr>
        }
      </tbody>
    </table>
  </div>
}

// Groups the adjacent lines that have the same number of tabs.
fn runs(text: Str) -> List<List<Text>> {
  var found = List<List<Text>>()
  for line in text.lines() {
    if edit found.last() is some(run) and tab_count(run[0]) == tab_count(line) {
      run.push(line)
    } else {
      found.push([Text(line)])
    }
  }

  found
}

fn tab_count(line: Str) -> Int { line.bytes.count(it => it == '\t') }

fn has_long_word(cell: Str) -> Bool {
  cell.words().list().any(word => word.char_count() > longest_whole_word)
}
