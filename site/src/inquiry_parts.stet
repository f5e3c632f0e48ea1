// The parts of an inquiry that askers and volunteers both see.
import ../../share/inquiry_status { Status }
import ../../share/years { Years }
import ../../src/asking { Letter }
import ./labels { InquiryIcon, StatusBadge, inquiry_kind_label }

// Its children are the screen's buttons.
pub view InquiryHeading(letter: Letter, status: Status, children: view()) {
  <title>{letter.subject}</title>
  <header>
    <hgroup class="stack tight">
      <p class="eyebrow">
        <InquiryIcon kind={letter.kind}/>
        {inquiry_kind_label(letter.kind)}
        <StatusBadge status={status}/>
      </p>
      <h1>"{letter.subject}, {letter.years.label()}"</h1>
    </hgroup>
    <div class="row">children()</div>
  </header>
}

// The track stands for the years that were asked about, and is filled where a source covers them.
pub view CoverageBar(asked: Years, covered: Years) {
  fn percent(year_count: Int) -> F64 { 100.0 * F64(year_count) / F64(asked.count()) }

  <div class="coverage">
    <small aria-hidden="true">"{asked.first}"</small>
    <div class="track">
      if asked.overlap(covered) is some(shared) {
        <div
          style.margin-left="{percent(shared.first - asked.first)}%"
          style.width="{percent(shared.count())}%"
        ></div>
      }
    </div>
    <small aria-hidden="true">"{asked.last}"</small>
    <strong>"{asked.count_shared(covered)} of {asked.count().with_noun("year", "years")}"</strong>
  </div>
}
