// Spells out the answer to a check, and the lines of a search.
import ./request { SearchId }

pub fn down_line(repairs: [Text]) -> Text { "down{repairs.map(name => " {name}").join("")}\n" }

pub type Ending = complete | size_limit | count_limit | timed_out | canceled | closing

pub fn found_line(id: SearchId, members: [Text]) -> Text { "found {id} {members.join(" ")}\n" }

pub fn finished_line(id: SearchId, size: Size) -> Text { "finished {id} {size}\n" }

pub fn ended_line(id: SearchId, ending: Ending, finished_size: Size) -> Text {
  if ending is :complete { return "ended {id} complete\n" }
  "ended {id} {ending.name} finished {finished_size}\n"
}
