// The order of the rows on the screen.
import ./rows { Id, Rows }

pub table Order | next: Order {
  count         | :rate
  rate          | :newest
  newest        | :count
}

// In any order, NEW rows come first, then SURGE rows, and muted rows last. Ties go to the commoner
// row and then the older, so that rows don't trade places for no reason.
pub fn rank(rows: Rows, order: Order, now: Size) -> List<Id> {
  // No row is left off the screen, or shown twice.
  claim rows.is_listed_by(result)

  // A light is never ranked below a dark row, nor NEW below SURGE.
  claim every at in 1..result.size {
    rows.attention(result[at - 1]).urgency >= rows.attention(result[at]).urgency
  }

  ids = rows.ids()
  keys = ids.map(id => {
    row = rows.row(id)
    score = match order {
      :count => row.count
      :rate => row.activity.recent_lines(now)
      :newest => id
    }

    (-row.attention.urgency, -score, -row.count, id)
  })

  prove keys.map(key => key.3) == ids
  proof permutation_map(keys.sorted(), keys, key => key.3)
  keys.sorted().map(key => key.3)
}
