// The trainee's saved progress, and what she's doing with the sample in front of her.
import storage
import ./loom { Cause, Crossing }
import ./marks { Direction, moved }
import ./roll { Roll }
import ./trainee { Trainee }
import ./verdict { Answer, Diagnosis }

// Everyone starts on the same roll, which opens with a fault that's easy to see.
const newcomer = Trainee(101)

// Earlier releases saved here. It stands in until she next saves.
live older_save = storage.slot("trainee", newcomer, on.outside_change: clear_bench())

// The area `:unsent` outlasts a crash. When another tab moves on, a mark that was made here is
// about a sample that has gone.
live saved =
  storage.slot("trainee", @older_save.value, area: :unsent, on.outside_change: clear_bench())

pub live level = @saved.value.level()
pub live record = @saved.value.record
pub live roll = @saved.value.roll

pub live is_save_unreadable =
  @saved.is_unreadable or (@saved.found is none and @older_save.is_unreadable)

pub var mark: Crossing? = none
pub var cause: Cause? = none

// The answered sample whose verdict she's reading.
var reviewed: Int? = none

pub type Stage = inspecting(at: Int) | comparing(at: Int) | finished

pub live stage: Stage = match @reviewed {
  some(at) if at < @roll.answers.size => :comparing(at)
  else => if @roll.is_finished() { :finished } else { :inspecting(@roll.answers.size) }
}

pub live diagnosis: Diagnosis? = match (@cause, @mark) {
  (some(cause), some(mark)) => Diagnosis { cause, mark }
  else => none
}

pub fn place_mark(crossing: Crossing) { @mark = crossing }

pub fn move_mark(direction: Direction) {
  if @stage is :inspecting(at) { @mark = moved(@roll.samples[at].draft, @mark, direction) }
}

pub fn choose_cause(chosen: Cause) { @cause = chosen }

pub fn pass() { give(:pass) }

pub fn reject() {
  if @diagnosis is some(diagnosis) { give(:reject(diagnosis)) }
}

fn give(answer: Answer) {
  :inspecting(at) = @stage else return

  is_taken = save_answer(copy @roll, answer)
  clear_bench()
  if is_taken { @reviewed = at }
}

// Another tab may have answered already, and then this answer isn't about the next sample.
fn save_answer(seen: Roll, answer: Answer) -> Bool {
  @saved.change(trainee => {
    is_current = trainee.roll == seen
    if is_current { trainee.answer(answer) }
    is_current
  })
}

pub fn review(at: Int) { @reviewed = at }

// Leaves a verdict for the bench or the report, or the report for a new roll.
pub fn go_on() {
  if @stage == :finished { save_next_roll(copy @roll, new_seed()) }
  @reviewed = none
}

// Another tab may have finished a later roll, whose report she hasn't seen here.
fn save_next_roll(seen: Roll, seed: Int) {
  @saved.change(trainee => if trainee.roll == seen { trainee.start_next_roll(seed) })
}

pub fn start_over() {
  @saved.set(Trainee(new_seed()))
  _ = Storage.set(:local, "trainee", none)
  clear_bench()
}

fn new_seed() -> Int { Random.below(1 << 30) }

fn clear_bench() {
  @mark = none
  @cause = none
  @reviewed = none
}
