// Whom a caller's trust lets them meet. Nothing here knows how long anyone has waited.
import ./trust { Level, Standing }

pub fn allow(a: Standing, b: Standing) -> Bool {
  // Callers at or above the threshold can always meet each other.
  claim if a.level is :trusted and b.level is :trusted { result }

  is_in_pool(a.level, b.level, b.is_newcomer) and is_in_pool(b.level, a.level, a.is_newcomer)
}

table is_in_pool(caller: Level, partner: Level, partner_is_newcomer: Bool) -> Bool {
  :trusted | _               | _     => true
  :low     | _               | false => true
  :lowest  | :low or :lowest | false => true
  _        | _               | _     => false
}
