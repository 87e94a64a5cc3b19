// How a replacement's wording differs from that of the term that it replaces.
import extra/diff_view
import extra/prose_diff { Paragraph }
import ../../share/legible { without_hidden }
import ../../share/wording { Wording }
import ../../src/terms { Term }
import ./wording_text { QuotedWording }

pub view WordingChanges(replaced: Term, wording: Wording) {
  <section class="stack" id="changes">
    <h2>"What it changes"</h2>
    <p>
      "It was proposed to replace "
      <a href="/terms/{replaced.number}">"term {replaced.number}"</a>
      ", which reads:"
    </p>
    <QuotedWording wording={replaced.wording} look="earlier"/>
    if wording == replaced.wording {
      <p>"The two are worded just the same."</p>
    } else {
      <p>"Here the words that it drops are struck out, and those that it adds are underlined:"</p>
      <diff_view.Prose
        before={paragraphs(replaced.wording)}
        after={paragraphs(wording)}
        whole_text={true}
        class="redline"
      />
    }
  </section>
}

// The comparison would spell out the marks that `set_apart` adds, and a title's topic needs none.
fn paragraphs(wording: Wording) -> List<Paragraph> {
  prose_diff.from_text("{without_hidden(wording.title)} ({wording.topic.title})\n{wording.text}")
}
