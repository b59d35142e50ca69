// Whom a caller's trust and marks let them meet. Nothing here knows how long anyone has waited.
import ./trust { Level, Standing }

pub fn allow(a: Standing, b: Standing) -> Bool {
  // Callers at or above the threshold can always meet each other, unless one is held back.
  claim if a.level is :trusted and b.level is :trusted {
    result or a.is_held_back or b.is_held_back
  }

  allow_apart_from_marks(a, b) and not is_held_back_from(a, b) and not is_held_back_from(b, a)
}

pub fn allow_apart_from_marks(a: Standing, b: Standing) -> Bool {
  // Trust never keeps apart two callers who are at or above the threshold.
  claim if a.level is :trusted and b.level is :trusted { result }

  is_in_pool(a.level, b.level, b.is_protected) and is_in_pool(b.level, a.level, a.is_protected)
}

fn is_held_back_from(caller: Standing, partner: Standing) -> Bool {
  caller.is_held_back and partner.is_protected
}

table is_in_pool(caller: Level, partner: Level, partner_is_protected: Bool) -> Bool {
  :trusted | _               | _     => true
  :low     | _               | false => true
  :lowest  | :low or :lowest | false => true
  _        | _               | _     => false
}
