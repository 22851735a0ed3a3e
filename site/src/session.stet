// The trainee's saved progress, and what she's doing with the sample in front of her.
import storage
import ./trainee { Trainee }

// Everyone starts on the same roll, which opens with a fault that's easy to see.
const newcomer = Trainee(101)

live saved = storage.slot("trainee", newcomer)

pub live roll = @saved.value.roll
pub live sample = @roll.samples.get(@roll.answers.size)
