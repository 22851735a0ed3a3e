// The page's state, in four parts: what's saved, where she is, her ticket, and the steps that save.
import storage
import ./exam { Question }
import ./loom { Cause, Crossing }
import ./marks { Direction, moved }
import ./place { Place, Stage, Ticket, stage_in_exam, stage_in_roll, ticket_for }
import ./trainee { Trainee, after_starting_over }
import ./verdict { Answer }

// ---- What's saved

// Everyone starts on the same roll, which opens with a fault that's easy to see.
const newcomer = Trainee(101)

const save_key = "trainee"

// Earlier releases saved in the area `:local`. That save stands in until she next saves.
live older_save = storage.slot(save_key, newcomer, on.outside_change: forget_places())

// The area `:unsent` outlasts a crash. When another window moves on, a mark that was made here is
// about a sample that has gone.
live saved =
  storage.slot(save_key, @older_save.value, area: :unsent, on.outside_change: forget_places())

pub live progress = @saved.value
pub live level = @progress.level()
pub live record = @progress.record
pub live roll = @progress.roll
pub live standing = @progress.standing
pub live results = @progress.results
pub live is_sitting = @standing.is_sitting()

pub live is_save_unreadable =
  @saved.is_unreadable or (@saved.found is none and @older_save.is_unreadable)

// ---- Where she is

pub type Screen = drill | practice | history | sign_off

var chosen_screen = Screen.drill

pub live screen = if @is_sitting { Screen.sign_off } else { @chosen_screen }

pub fn choose_screen(chosen: Screen) { @chosen_screen = chosen }

// A window that an exam has drawn to its tab stays there for the result.
task follow_exam {
  run while @is_sitting

  @chosen_screen = :sign_off
}

// She keeps a place in each run. The screen says which of them `stage` and her ticket are about.
var roll_place = Place {}
var exam_place = Place {}

live is_at_exam = @screen == :sign_off
live place = if @is_at_exam { @exam_place } else { @roll_place }

pub live stage: Stage = if @is_at_exam {
  stage_in_exam(@standing, @place.opened)
} else {
  stage_in_roll(@roll, @place.opened)
}

// A roll's ticket waits while she reads a verdict. An exam's was about the sample that she leaves.
pub fn open(at: Int?) {
  if @is_at_exam { @exam_place = Place { opened: at } } else { @roll_place.opened = at }
}

// Leaves a verdict for wherever its run has got to, or a roll's report for a new roll.
pub fn go_on() {
  is_at_report = @stage == :finished and not @is_at_exam
  open(none)
  if is_at_report { start_next_roll() }
}

fn forget_places() {
  @roll_place = Place {}
  @exam_place = Place {}
}

// ---- Her ticket

// Only an exam's sample can be on the bench with an answer, which stands whatever the ticket says.
live on_bench: Question? = match (@standing, @stage) {
  (:sitting(exam), :inspecting(at)) => exam.questions[at]
  (_, :inspecting(at)) => Question { sample: @roll.samples[at] }
  else => none
}

pub live saved_answer: Answer? = @on_bench?.answer

live ticket = @place.ticket else ticket_for(@saved_answer)

pub live mark = @ticket.mark
pub live cause = @ticket.cause
pub live diagnosis = @ticket.diagnosis()

pub live is_change_unsent =
  @saved_answer is some(given) and @diagnosis is some(diagnosis) and given.is_changed_by(diagnosis)

pub fn place_mark(crossing: Crossing) { fill_in(Ticket { ..@ticket, mark: crossing }) }

pub fn move_mark(direction: Direction) {
  if @on_bench is some(question) { place_mark(moved(question.sample.draft, @mark, direction)) }
}

pub fn choose_cause(chosen: Cause) { fill_in(Ticket { ..@ticket, cause: chosen }) }

fn fill_in(filled: Ticket) {
  if @is_at_exam { @exam_place.ticket = filled } else { @roll_place.ticket = filled }
}

pub fn pass() { give(:pass) }

pub fn reject() {
  if @diagnosis is some(diagnosis) { give(:reject(diagnosis)) }
}

fn give(answer: Answer) {
  :inspecting(at) = @stage else return
  if @is_at_exam { answer_in_exam(at, answer) } else { answer_in_roll(at, answer) }
}

// ---- The steps that save
//
// Each has a function of its own, which saves and then says where that leaves her. The claims in
// app.stet name those six, to say that nothing else saves, and what may call them.

fn answer_in_roll(at: Int, answer: Answer) {
  is_taken = save_step(copy @progress, (edit latest) => latest.answer(answer))
  forget_places()
  if is_taken { open(at) }
}

fn start_next_roll() {
  seed = new_seed()
  _ = save_step(copy @progress, (edit latest) => latest.start_next_roll(seed))
}

// `seen` is how things stood when she was asked.
pub fn start_exam(seen: Trainee) {
  seed = new_seed()
  _ = save_step(seen, (edit latest) => latest.start_exam(seed))
  @exam_place = Place {}
}

fn answer_in_exam(at: Int, answer: Answer) {
  is_taken = save_step(copy @progress, (edit latest) => latest.answer_exam(at, answer))
  if is_taken and @standing is :sitting(exam) { open(exam.next_unanswered(at + 1) else at) }
}

// `seen` is how things stood when she was asked.
pub fn hand_in(seen: Trainee) {
  now = Clock.now()
  _ = save_step(seen, (edit latest) => latest.hand_in(now))
  @exam_place = Place {}
}

// This erases even what she hasn't seen, unless another window has started an exam.
pub fn start_over() {
  seed = new_seed()
  @saved.change(latest => latest = after_starting_over(latest, seed))
  if @is_sitting { return }
  erase_older_save()
  forget_places()
}

// Otherwise her old record would come back if the new save were ever lost.
fn erase_older_save() { _ = Storage.set(:local, save_key, none) }

// Another window may have moved on from what she saw here, and then her step is dropped. It would
// be about another sample, or skip a report, or hand in answers that she hasn't seen.
fn save_step(seen: Trainee, step: pure fn(edit Trainee)) -> Bool {
  @saved.change(latest => {
    is_current = latest == seen
    if is_current { step(edit latest) }
    is_current
  })
}

fn new_seed() -> Int { Random.below(1 << 30) }
