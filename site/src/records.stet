// The best rating for each evening, which is kept in the browser.
import json { Json }
import storage

type Tenths = Int where 10 <= it <= 50

data Records { best: Map<Text, Tenths> = Map() }
Records is Json

live records = storage.slot("winged-horses", Records {})

pub fn best_for(night: Str) -> Int? { @records.value.best.get(night).map(tenths => Int(tenths)) }

pub fn note(night: Text, rating: Int) {
  tenths = Tenths.of(rating) else panic("a rating is from 1 to 5 stars")
  @records.change(it => { it.best[night] = max(tenths, it.best.get(night) else tenths) })
}
