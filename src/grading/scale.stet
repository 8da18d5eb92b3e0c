// A course's letters, and the grade that each begins at.
import json { Json }
import ./marks { Percent }

pub type Letter = Text where 1 <= it.char_count() <= 8
pub data Cutoff is Json { letter: Letter, from: Percent }

pub type Scale = List<Cutoff>
  where is_scale(it), "must be 1 to 20 different letters, whose `from` falls strictly and ends at 0"

fn is_scale(cutoffs: [Cutoff]) -> Bool {
  1 <= cutoffs.size <= 20 and cutoffs[cutoffs.size - 1].from == 0 and every at, lower in cutoffs {
    cutoffs[..at].all(higher => higher.from > lower.from and higher.letter != lower.letter)
  }
}

pub const usual: Scale = [
  Cutoff { letter: "A", from: 90 },
  Cutoff { letter: "B", from: 80 },
  Cutoff { letter: "C", from: 70 },
  Cutoff { letter: "D", from: 60 },
  Cutoff { letter: "F", from: 0 },
]
