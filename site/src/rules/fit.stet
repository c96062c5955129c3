// Gives each rower in one linked group a speed, so that the differences between speeds are as near
// as they can be to the margins that were raced. This is least squares, as in Massey's ratings.
import ./race { Race, RowerId }

type Matrix = List<List<F64>>

pub type Fit { members: Set<RowerId>, races: List<Race>, speeds: List<F64>, covariance: Matrix }

// `races` has to link all the members, and name nobody else.
pub fn Fit.new(members: Set<RowerId>, races: List<Race>) -> Fit {
  var meetings: Matrix = List.filled(members.size, List.filled(members.size, 0.0))
  var net_margins = List.filled(members.size, 0.0)
  for race in races {
    (first, second) = (row_of(members, race.first), row_of(members, race.second))
    meetings[first][first] += 1.0
    meetings[second][second] += 1.0
    meetings[first][second] -= 1.0
    meetings[second][first] -= 1.0
    net_margins[first] += F64(race.swing())
    net_margins[second] -= F64(race.swing())
  }

  // Races give only differences, so this pins one rower's speed at zero.
  meetings[0][0] += 1.0
  covariance = inverse(meetings)
  speeds = covariance.map(row => dot(row, net_margins))
  Fit { members, races, speeds, covariance }
}

pub fn Fit.speed(self, rower: RowerId) -> F64 { @speeds[row_of(@members, rower)] }

// The variance of the fitted margin between two rowers, where that of a single race is 1. Each
// further chain between them lowers it.
pub fn Fit.variance(self, one: RowerId, other: RowerId) -> F64 {
  (i, j) = (row_of(@members, one), row_of(@members, other))
  @covariance[i][i] + @covariance[j][j] - 2.0 * @covariance[i][j]
}

fn Fit.residual(self, race: Race) -> F64 {
  F64(race.swing()) - (@speed(race.first) - @speed(race.second))
}

// How far a typical race seems to be from the truth. Without a loop there's no telling, and it's 0.
pub fn Fit.scatter(self) -> F64 {
  spare_races = @races.size - (@members.size - 1)
  if spare_races == 0 { return 0.0 }
  (@races.sum(race => @residual(race).powi(2)) / F64(spare_races)).sqrt()
}

// How strongly the other races contradict this one, which has to be on a loop.
pub fn Fit.misfit(self, race: Race) -> F64 {
  @residual(race).abs() / (1.0 - @variance(race.first, race.second)).sqrt()
}

fn row_of(members: Set<RowerId>, rower: RowerId) -> Int {
  members.position(rower) else panic("the rower is in another group")
}

fn dot(row: [F64], column: [F64]) -> F64 {
  var total = 0.0
  for at, value in row { total += value * column[at] }
  total
}

// Gauss-Jordan elimination, in place. A linked group's matrix is positive definite, so no pivot is
// zero.
fn inverse(take matrix: Matrix) -> Matrix {
  for pivot in 0..matrix.size {
    scale = replace(edit matrix[pivot][pivot], 1.0)
    for edit value in matrix[pivot] { value /= scale }
    for row in 0..matrix.size {
      if row == pivot { continue }
      factor = replace(edit matrix[row][pivot], 0.0)
      for column in 0..matrix.size { matrix[row][column] -= factor * matrix[pivot][column] }
    }
  }

  matrix
}
