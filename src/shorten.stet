// Finds the shortest safe routine, since a person has to read it or type it.
import ./hoop { Hoop, are_distinct }
import ./search { safe_routine }
import ./spin { Routine, can_stay_up, keeps_up, stays_up }

// A routine of a fixed length, filled in from its first beat. Its pushes are positions in `hoops`.
type Sheet { hoops: [Hoop], length: Size, pushes: List<Size> = [] }

// Whether the beats that are left could still be enough. On a full sheet, the answer is exact.
fn Sheet.has_room(self) -> Bool {
  var owed = 0
  for at, hoop in @hoops {
    last = @pushes.find_last_where(push => push == at) else -1
    if @pushes.size - last > hoop.limit { return false }

    // The hoop has to last until its first push comes round again.
    owed += if @pushes.find(at) is some(first) {
      (@length + first - last).ceil_div(hoop.limit) - 1
    } else {
      @length.ceil_div(hoop.limit)
    }
  }

  owed <= @length - @pushes.size
}

fn Sheet.fill(edit self) -> Bool {
  if not @has_room() { return false }
  if @pushes.size == @length { return true }

  for push in 0..@hoops.size {
    @pushes.push(push)
    if @fill() { return true }
    _ = @pushes.pop()
  }

  false
}

pub fn shortest_routine(hoops: [Hoop]) -> Routine? {
  proved require are_distinct(hoops)
  claim if result is some(routine) {
    keeps_up(routine, hoops) and every id in routine { hoops.any(hoop => hoop.id == id) }
  }

  claim (result is none) == (hoops.is_empty() or not can_stay_up(hoops))

  // Trying each length would never end if there were no routine, so that's settled first.
  known = try safe_routine(hoops)
  for length in hoops.size..=known.size {
    // A routine can start anywhere, so it may as well start with the first hoop.
    var sheet = Sheet { hoops, length, pushes: [0] }
    if not sheet.fill() { continue }

    routine: Routine = sheet.pushes.map(push => hoops[push].id)
    if not hoops.all(hoop => stays_up(routine, hoop)) { panic("a shortened routine drops a hoop") }
    return routine
  }

  panic("the known routine's length has a routine")
}
