// A term's versions, and how many pairs each binds today.
import ../../share/legible { set_apart }
import ../../src/terms { Summary }
import ./term_parts { ListBadge }

pub view VersionList(all: List<Summary>, current: Int) {
  <section class="card stack" id="versions" aria-label="Versions">
    <h2>"Versions"</h2>
    <p class="muted">
      "Two libraries are bound by the latest that's in force and that both have ratified."
    </p>
    <ol class="list">
      for version in all key version.term.number {
        term = version.term
        <li>
          <div>
            <a href="/terms/{term.number}" aria-current={if term.number == current { "page" }}>
              "Term {term.number}: {set_apart(term.wording.title)}"
            </a>
            if version.pairs is some(pairs) { <small>{reach(pairs)}</small> }
          </div>
          <ListBadge summary={version}/>
        </li>
      }
    </ol>
  </section>
}

fn reach(pairs: Int) -> Text {
  if pairs == 0 { "Binds no pair today" } else { "Binds {pairs.with_noun("pair", "pairs")} today" }
}
