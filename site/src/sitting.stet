// An exam while she sits it. Nothing here is judged, so nothing can tell her how it's going.
import icons { Icon }
import widgets/dialog
import ./bench { Bench }
import ./exam { Exam, exam_size }
import ./header { Header, SampleHeading }
import ./session
import ./verdict { Answer }
import ./wording

pub view Sitting(exam: Exam, at: Int) {
  live question = exam.questions[at]
  live answers = exam.questions.map(it => it.answer)

  <div class="sitting">
    // The key brings this into view after her last answer too, when the sample stays the same.
    <Header key={@answers} stage={session.stage}>
      <SampleHeading sample={@question.sample} at={at} count={exam_size}/>
      <HandIn unanswered={exam.unanswered()} shown={at}/>
    </Header>
    <div class="answers">
      <AnswerTags answers={@answers} shown={at}/>
      <p id="given" role="status">{reminder(@question.answer)}</p>
    </div>
    // A new key makes new buttons, which is how `taps` knows that she hasn't seen them. It has the
    // sample too, since a window that catches up may come to the same place in another exam.
    <Bench key={(at, @question.sample)} sample={@question.sample}/>
  </div>
}

table state(answer: Answer?) -> Literal {
  none             => "unanswered"
  some(:pass)      => "passed"
  some(:reject(_)) => "rejected"
}

fn reminder(answer: Answer?) -> Text {
  match answer {
    none => "The other tabs are locked until you hand in."
    some(:pass) => "You passed this one. You can answer again."
    some(:reject(given)) => "Your saved answer: “{wording.message(given)}”"
  }
}

view AnswerTags(answers: [Answer?], shown: Int) {
  <ol class="answer-tags" aria-label="This test">
    for at, answer in answers key at {
      <li aria-current={if shown == at { "step" }}>
        <button
          class="plain {state(answer)}"
          aria-label="Sample {at + 1}: {state(answer)}"
          on.click={session.open(at)}
        >
          "{at + 1}"
          if answer is some(given) {
            <Icon name={if given is :pass { icons.check } else { icons.wrench }}/>
          }
        </button>
      </li>
    }
  </ol>
}

action ask_to_hand_in(unanswered: Int, shown: Int) {
  skip if running

  seen = copy session.progress
  unsent: Text = if session.is_change_unsent {
    "Your change to sample {shown + 1} isn't sent, so it won't count. "
  } else {
    ""
  }

  is_sure = await dialog.confirm(
    "Hand in your test?",
    detail: unsent + warning(unanswered),
    accept: "Hand it in",
    decline: "Keep working",
  )
  if is_sure { session.hand_in(seen) }
}

// A step in another window puts that question out of date.
task withdraw_question {
  restart on session.progress

  ask_to_hand_in.stop()
}

view HandIn(unanswered: Int, shown: Int) {
  <div class="hand-in">
    <span>"{exam_size - unanswered} of {exam_size} answered"</span>
    <button class.primary={unanswered == 0} on.click={ask_to_hand_in(unanswered, shown)}>
      "Hand in"
    </button>
  </div>
}

fn warning(unanswered: Int) -> Text {
  if unanswered == 0 {
    return "No samples are unanswered. You can't change an answer afterwards."
  }

  "{unanswered.with_noun("sample is", "samples are")} unanswered. "
    + "You can't be signed off without answering all {exam_size}."
}
