part of rack

proof fn keeps_each_in_one_place(rack: Rack) {
  claim every index, waiting in rack.unowned {
    every other_index, other in rack.unowned { index == other_index or waiting.rep != other.rep }
  }

  claim every set in rack.sets {
    every rep in set.reps { not rack.is_waiting(rep) }
  }

  claim every index, set in rack.sets {
    every other_index, other in rack.sets {
      index == other_index or every rep in set.reps { not other.reps.has(rep) }
    }
  }
}

proof fn summaries_differ(rack: Rack) {
  claim every summary: sets.Summary {
    every set in rack.sets {
      every other in rack.sets {
        if summary.describes(set) and summary.describes(other) { set.reps == other.reps }
      }
    }
  }
}
