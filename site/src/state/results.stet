// What follows from the open sheet.
import ../drawing/extent
import ../rules/chains { Chain }
import ../rules/loops
import ../rules/pools
import ../rules/race { RaceNumber }
import ../rules/ranking { Ranking }
import ../rules/reserves
import ../rules/standing
import ./desk

pub live map_size = extent.of(desk.current)
pub live map_area = @map_size.area()

pub live ranked = Ranking(desk.current)
pub live standings = standing.of_everyone(desk.current, @ranked)
pub live each_pool = pools.on(desk.current)
pub live without_side = pools.without_side(desk.current)
pub live seated = pools.seated(desk.current, @ranked)
pub live undecided = reserves.undecided(desk.current, @ranked)
pub live suggestions = pools.advise(desk.current, @ranked)
pub live swaps = @suggestions.filter_map(it => it.advice.pair())

// These two keep the search for loops from running again when something else on the sheet changes.
live races = desk.current.races
live allowance = desk.current.allowance

pub live stamped = loops.to_stamp(@races, @allowance)
pub live suspects = @stamped.filter_map(round => @ranked.suspect(@races, round))

pub fn stamp_on(numbers: [RaceNumber]) -> Chain? {
  @stamped.first_where(round => loops.races_in(round) == numbers)
}
