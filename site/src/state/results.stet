// What follows from the open sheet.
import ../rules/ranking { Ranking }
import ../rules/standing
import ./desk

pub live ranked = Ranking(desk.sheet)
pub live standings = standing.of_everyone(desk.sheet, @ranked)
