// The trainee's saved progress, and what she's doing with the sample in front of her.
import storage
import ./loom { Cause, Crossing }
import ./marks { Direction, moved }
import ./roll { Roll }
import ./trainee { Trainee, after_starting_over }
import ./verdict { Answer, Diagnosis }

// Everyone starts on the same roll, which opens with a fault that's easy to see.
const newcomer = Trainee(101)

// Earlier releases saved here. It stands in until she next saves.
live older_save = storage.slot("trainee", newcomer, on.outside_change: clear_bench())

// The area `:unsent` outlasts a crash. When another tab moves on, a mark that was made here is
// about a sample that has gone.
live saved =
  storage.slot("trainee", @older_save.value, area: :unsent, on.outside_change: clear_bench())

pub live progress = @saved.value
pub live level = @progress.level()
pub live record = @progress.record
pub live roll = @progress.roll
pub live standing = @progress.standing
pub live results = @progress.results
pub live is_sitting = @standing.is_sitting()

pub live is_save_unreadable =
  @saved.is_unreadable or (@saved.found is none and @older_save.is_unreadable)

// The answered sample whose verdict she's reading.
var reviewed: Int? = none

// The exam's sample that she has gone to, to answer it or to read its verdict.
var opened: Int? = none

pub type Stage = inspecting(at: Int) | comparing(at: Int) | finished

pub live stage: Stage = match @reviewed {
  some(at) if at < @roll.answers.size => :comparing(at)
  else => if @roll.is_finished() { :finished } else { :inspecting(@roll.answers.size) }
}

pub live exam_stage: Stage = match @standing {
  :sitting(exam) => :inspecting(@opened else exam.next_unanswered(0) else 0)
  else => match (@standing.handed_in(), @opened) {
    (some(exam), some(at)) if exam.questions[at].answer is not none => :comparing(at)
    else => :finished
  }
}

data Ticket { mark: Crossing? = none, cause: Cause? = none }

// The roll's ticket waits with the roll. An exam's shows the answer that she gave, until she
// touches it.
var roll_ticket = Ticket {}
var exam_ticket: Ticket? = none

live ticket = match (@standing, @exam_stage) {
  (:sitting(exam), :inspecting(at)) => @exam_ticket else ticket_for(exam.questions[at].answer)
  else => @roll_ticket
}

fn ticket_for(answer: Answer?) -> Ticket {
  some(:reject(given)) = answer else return Ticket {}
  Ticket { mark: given.mark, cause: given.cause }
}

fn fill_in(filled: Ticket) {
  if @is_sitting { @exam_ticket = filled } else { @roll_ticket = filled }
}

pub live mark = @ticket.mark
pub live cause = @ticket.cause

pub live diagnosis: Diagnosis? = match (@cause, @mark) {
  (some(cause), some(mark)) => Diagnosis { cause, mark }
  else => none
}

// Her answer to the exam's open sample, which stands whatever its ticket says.
pub live saved_answer: Answer? = match (@standing, @exam_stage) {
  (:sitting(exam), :inspecting(at)) => exam.questions[at].answer
  else => none
}

pub live is_change_unsent =
  @saved_answer is some(given) and @diagnosis is some(diagnosis) and given.is_changed_by(diagnosis)

pub fn place_mark(crossing: Crossing) { fill_in(Ticket { ..@ticket, mark: crossing }) }

pub fn move_mark(direction: Direction) {
  sample = match (@standing, @exam_stage, @stage) {
    (:sitting(exam), :inspecting(at), _) => exam.questions[at].sample
    (_, _, :inspecting(at)) => @roll.samples[at]
    else => return
  }

  place_mark(moved(sample.draft, @mark, direction))
}

pub fn choose_cause(chosen: Cause) { fill_in(Ticket { ..@ticket, cause: chosen }) }

pub fn pass() { give(:pass) }

pub fn reject() {
  if @diagnosis is some(diagnosis) { give(:reject(diagnosis)) }
}

fn give(answer: Answer) {
  if @exam_stage is :inspecting(at) { return give_in_exam(at, answer) }
  :inspecting(at) = @stage else return

  is_taken = save_answer(copy @progress, answer)
  clear_bench()
  if is_taken { @reviewed = at }
}

fn give_in_exam(at: Int, answer: Answer) {
  is_taken = save_step(copy @progress, (edit latest) => latest.answer_exam(at, answer))
  if is_taken and @standing is :sitting(exam) { open_in_exam(exam.next_unanswered(at + 1) else at) }
}

// Another tab may have moved on from what she saw here, and then her step is dropped. It would be
// about another sample, or skip a report, or hand in answers that she hasn't seen.
fn save_step(seen: Trainee, step: pure fn(edit Trainee)) -> Bool {
  @saved.change(latest => {
    is_current = latest == seen
    if is_current { step(edit latest) }
    is_current
  })
}

fn save_answer(seen: Trainee, answer: Answer) -> Bool {
  save_step(seen, (edit latest) => latest.answer(answer))
}

pub fn review(at: Int) { @reviewed = at }

// Leaves a verdict for the bench or the report, or the report for a new roll.
pub fn go_on() {
  if @stage == :finished { save_next_roll(copy @progress, new_seed()) }
  @reviewed = none
}

fn save_next_roll(seen: Trainee, seed: Int) {
  _ = save_step(seen, (edit latest) => latest.start_next_roll(seed))
}

// `seen` is how things stood when she was asked.
pub fn start_exam(seen: Trainee) {
  seed = new_seed()
  _ = save_step(seen, (edit latest) => latest.start_exam(seed))
  open_in_exam(none)
}

pub fn open_in_exam(at: Int?) {
  @opened = at
  @exam_ticket = none
}

// `seen` is how things stood when she was asked.
pub fn hand_in(seen: Trainee) {
  now = Clock.now()
  _ = save_step(seen, (edit latest) => latest.hand_in(now))
  open_in_exam(none)
}

// Another tab may have started an exam that this one hasn't heard of.
pub fn start_over() {
  seed = new_seed()
  @saved.change(latest => latest = after_starting_over(latest, seed))
  if @is_sitting { return }
  _ = Storage.set(:local, "trainee", none)
  clear_bench()
}

fn new_seed() -> Int { Random.below(1 << 30) }

fn clear_bench() {
  @roll_ticket = Ticket {}
  @reviewed = none
  open_in_exam(none)
}
