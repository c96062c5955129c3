// What follows from the open sheet.
import ../rules/crew
import ../rules/ranking { Ranking }
import ../rules/standing
import ./desk

pub live ranked = Ranking(desk.current)
pub live standings = standing.of_everyone(desk.current, @ranked)
pub live candidates = crew.candidates_on(desk.current)
pub live seated = crew.seated(@ranked, @candidates, desk.current.places)
pub live advice = crew.advise(@ranked, @candidates, desk.current.places)
