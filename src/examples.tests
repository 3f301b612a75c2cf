// Short ways to write changes in tests.
import ./changes { Change, Edit, Merge }

pub fn email(id: Str, value: Str) -> Change { :set(Edit { id, field: :email, value }) }

pub fn phone(id: Str, value: Str) -> Change { :set(Edit { id, field: :phone, value }) }

pub fn merge(duplicate: Str, survivor: Str) -> Change { :merge(Merge { duplicate, survivor }) }

pub fn merge_taking_email(duplicate: Str, survivor: Str) -> Change {
  :merge(Merge { duplicate, survivor, taken: [:email] })
}
