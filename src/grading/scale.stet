// A course's letters, and the grade that each begins at.
import json { Json }
import ./marks { Percent }

pub type Letter = Text where 1 <= it.char_count() <= 8
pub data Cutoff is Json { letter: Letter, from: Percent }

pub type Scale = List<Cutoff>
  where is_scale(it), "must be 1 to 20 different letters, whose `from` falls strictly and ends at 0"

fn is_scale(cutoffs: [Cutoff]) -> Bool {
  1 <= cutoffs.size <= 20 and cutoffs[cutoffs.size - 1].from == 0 and every at, lower in cutoffs {
    cutoffs[..at].all(higher => higher.from > lower.from and higher.letter != lower.letter)
  }
}

pub const usual: Scale = [
  Cutoff { letter: "A", from: 90 },
  Cutoff { letter: "B", from: 80 },
  Cutoff { letter: "C", from: 70 },
  Cutoff { letter: "D", from: 60 },
  Cutoff { letter: "F", from: 0 },
]

// The first letter whose `from` the grade reaches.
pub fn letter_for(letters: Scale, grade: Percent?) -> Letter? {
  claim (result is none) == (grade is none)
  claim if grade is some(reached) {
    every at, cutoff in letters {
      if cutoff.from <= reached and every earlier in 0..at { reached < letters[earlier].from } {
        result == some(cutoff.letter)
      }
    }
  }

  percent = try grade
  first = letters.first_where(cutoff => cutoff.from <= percent) else panic("a scale ends at 0")
  first.letter
}

// Returns none if it isn't one of the letters.
pub fn start_of(letters: Scale, letter: Str) -> Percent? {
  claim (result is none) == letters.all(cutoff => cutoff.letter != letter)

  // Someone who aims for a letter and just reaches the target gets that letter.
  claim if result is some(target) { letter_for(letters, target) is some(got) and got == letter }
  claim every cutoff in letters {
    if cutoff.letter == letter { result == some(cutoff.from) }
  }

  letters.first_where(cutoff => cutoff.letter == letter)?.from
}
