// The order of the rows on the screen.
import ./rows { Id, Rows }

pub table Order | next: Order {
  count         | :rate
  rate          | :newest
  newest        | :count
}

// In any order, lit rows come first and muted rows last. Ties go to the commoner row and then the
// older, so that rows don't trade places for no reason.
pub fn rank(rows: Rows, order: Order, now: Size) -> List<Id> {
  keys = rows.ids().map(id => {
    row = rows.row(id)
    score = match order {
      :count => row.count
      :rate => row.activity.recent_lines(now)
      :newest => id
    }

    (-row.attention.urgency, -score, -row.count, id)
  })

  keys.sorted().map(key => key.3)
}
