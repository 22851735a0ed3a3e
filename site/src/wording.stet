// What the page says about causes, faults and outcomes. People count threads and shafts from 1.
import ./loom { Cause, Draft, Fault }
import ./verdict { Diagnosis, Outcome }

pub table title(cause: Cause) -> Str {
  :broken_end  => "Broken end"
  :missed_pick => "Missed pick"
  :misdraw     => "Misdrawn end"
}

pub table meaning(cause: Cause) -> Str {
  :broken_end  => "A lengthwise thread snapped"
  :missed_pick => "A crosswise thread was left out"
  :misdraw     => "A lengthwise one is threaded wrong"
}

// How to know it in the cloth.
pub table sign(cause: Cause) -> Str {
  :broken_end  => "A dark thread stops coming up, and light yarn floats over the gap."
  :missed_pick => "One row has no light yarn at all, from edge to edge."
  :misdraw     => "A dark thread still goes over and under, but out of step with the pattern."
}

// Such as "a broken end or a misdrawn end".
pub fn listed(causes: [Cause], last_word: Str) -> Text {
  names = causes.map(cause => "a {title(cause).lower_ascii()}")
  if names.size < 2 { return names.join("") }
  "{names[..names.size - 1].join(", ")} {last_word} {names[names.size - 1]}"
}

pub fn look_alikes(causes: [Cause]) -> Text {
  "Here {listed(causes, "and")} would weave identical cloth, so each is accepted."
}

pub fn comes_back(cause: Cause) -> Text {
  "You'll see {listed([cause], "")} again in the next roll."
}

pub fn message(diagnosis: Diagnosis) -> Text {
  match diagnosis.cause {
    :broken_end => "End {diagnosis.mark.end + 1} has broken."
    :missed_pick => "Pick {diagnosis.mark.pick + 1} was missed."
    :misdraw => "End {diagnosis.mark.end + 1} is on the wrong shaft."
  }
}

pub fn what_happened(draft: Draft, fault: Fault?) -> Text {
  match fault {
    none => "Nothing went wrong."
    some(:broken_end(end, 0)) => "End {end + 1} was broken all the way down."
    some(:broken_end(end, pick)) => "End {end + 1} broke at pick {pick + 1}."
    some(:missed_pick(pick)) => "Pick {pick + 1} was missed."
    some(:misdraw(end, shaft)) => {
      "End {end + 1} was threaded on shaft {shaft + 1} instead of shaft {draft.threading[end] + 1}."
    }
  }
}

pub table headline(outcome: Outcome) -> Str {
  :passed            => "Rightly passed"
  :false_alarm(_)    => "False alarm"
  :caught(_)         => "Well read"
  :wrong_thread(_)   => "Right cause, wrong thread"
  :wrong_cause(_, _) => "Wrong cause"
  :missed(_)         => "A fault got past you"
}
