// Work that has no mark yet, and the ways that the term can still end.
import ./category { Category, Work }

// ## The rules, for claims

// Work with no mark may get any, be excused, or never be marked.
spec fn work_may_become(now: Work, later: Work) -> Bool {
  later.possible == now.possible
    and later.is_final == now.is_final
    and (now.mark is none or later.mark == now.mark)
}

// A category that has no assignments may get any number of them, with any marks.
spec fn category_may_become(now: Category, later: Category) -> Bool {
  later.weight == now.weight
    and later.drops_one == now.drops_one
    and later.late_penalty_per_day == now.late_penalty_per_day
    and (now.work.size == 0
      or (later.work.size == now.work.size
        and every at in 0..now.work.size { work_may_become(now.work[at], later.work[at]) }))
}

pub spec fn may_end_as(now: [Category], ending: [Category]) -> Bool {
  ending.size == now.size and every at in 0..now.size { category_may_become(now[at], ending[at]) }
}
