// A rough measure of work, in visits to pieces and needs. It only decides when a search's turn
// ends, so past the largest Int it needn't be exact.
pub type Effort { pub readonly visits: Int = 0 }

pub fn Effort.new() -> Effort { Effort {} }

pub fn Effort.add(edit self, visits: Int) { @visits = @visits.saturating_add(visits) }
