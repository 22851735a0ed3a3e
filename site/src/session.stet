// The trainee's saved progress, and what she's doing with the sample in front of her.
import storage
import ./loom { Crossing }
import ./marks { Direction, moved }
import ./trainee { Trainee }

// Everyone starts on the same roll, which opens with a fault that's easy to see.
const newcomer = Trainee(101)

live saved = storage.slot("trainee", newcomer)

pub live roll = @saved.value.roll
pub live sample = @roll.samples.get(@roll.answers.size)

pub var mark: Crossing? = none

pub fn place_mark(crossing: Crossing) { @mark = crossing }

pub fn move_mark(direction: Direction) {
  if @sample is some(sample) { @mark = moved(sample.draft, @mark, direction) }
}
