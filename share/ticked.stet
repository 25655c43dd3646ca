// The purchases that someone acts on together.

pub const max_ticked = 200

pub type Ticked<T> = List<T> where 1 <= it.size <= max_ticked, "Tick from 1 to 200 purchases."
