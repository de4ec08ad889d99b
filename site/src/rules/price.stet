// What the searches compare: the hits that a sticking leaves silent, and then the work that it is.
import ./pattern { Hit, Meter }

// No amount of work is worse than a greater loss.
pub data Price { loss: Loss = Loss {}, cost: Int = 0 }

pub Price is Ordered

pub const highest_price = Price { loss: Loss { hits: Int.max_value() } }

pub fn Price.plus(self, other: Price) -> Price {
  Price { loss: @loss.plus(other.loss), cost: @cost + other.cost }
}

// How bad it is to leave some hits silent. Losses are compared a field at a time, so no amount of
// one makes up for an earlier one. `attempted` counts the hits that a lower tempo would have saved.
pub data Loss { hits: Int = 0, importance: Int = 0, on_beat: Int = 0, attempted: Int = 0 }

pub Loss is Ordered

pub fn Loss.of(silent: [Hit], meter: Meter, attempted: [Hit]) -> Loss {
  Loss {
    hits: silent.size,
    importance: silent.sum(hit => hit.piece.importance),
    on_beat: silent.count(hit => meter.starts_beat(hit.step)),
    attempted: silent.count(hit => attempted.has(hit)),
  }
}

fn Loss.plus(self, other: Loss) -> Loss {
  Loss {
    hits: @hits + other.hits,
    importance: @importance + other.importance,
    on_beat: @on_beat + other.on_beat,
    attempted: @attempted + other.attempted,
  }
}
