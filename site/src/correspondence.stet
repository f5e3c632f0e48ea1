// An inquiry's question, and all that has happened to it since.
import icons { Icon }
import locale
import ../../src/inquiry { Event }

pub view Correspondence(question: Str, asker: Str, asked_at: Moment, history: [Event]) {
  <div class="stack" id="correspondence">
    <h2>"Correspondence"</h2>
    <Message byline="{asker} asked on {locale.moment_date(asked_at)}" text={question}/>
    for i, happened in history key i { <HistoryLine happened={happened} asker={asker}/> }
  </div>
}

pub view HistoryLine(happened: Event, asker: Str) {
  day = locale.moment_date(happened.at)

  match happened.step {
    :answered(reply) => <Message
      class="answer"
      byline="{reply.signed} answered on {day}"
      text={reply.text}
    />
    :nothing_found(reply) => <Message
      class="report"
      byline="{reply.signed} reported on {day}"
      text={reply.text}
    />
    :message(text) => <Message byline="{asker} wrote on {day}" text={text}/>
    :returned(title) => <p class="milestone">
      <Icon name={icons.undo_2}/>"Came back to the desk on {day}, for “{title}”."
    </p>
    :put_back => <p class="milestone">
      <Icon name={icons.hourglass}/>
      "Went back to waiting on {day}, after a correction to the catalog."
    </p>
    :put_back_by_refiling => <p class="milestone">
      <Icon name={icons.hourglass}/>"Went back to waiting on {day}, after it was refiled."
    </p>
    :refiled(subject, span) => <p class="milestone">
      <Icon name={icons.folder_pen}/>"Refiled on {day}, from “{subject}, {span.label()}”."
    </p>
    :withdrawn => <p class="milestone"><Icon name={icons.circle_slash}/>"Withdrawn on {day}."</p>
  }
}

view Message(byline: Str, text: Str, ...article) {
  <article class="letter" ...>
    <small class="muted">{byline}</small>
    <p>{text}</p>
  </article>
}
