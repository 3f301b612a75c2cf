// Short ways to write changes in tests.
import ./changes { Change, Correction, Edit, Merge }
import ./money { Amount }

pub fn email(id: Str, value: Str) -> Change { :set(Edit { id, field: :email, value }) }

pub fn phone(id: Str, value: Str) -> Change { :set(Edit { id, field: :phone, value }) }

pub fn merge(duplicate: Str, survivor: Str) -> Change { :merge(Merge { duplicate, survivor }) }

pub fn merge_taking_email(duplicate: Str, survivor: Str) -> Change {
  :merge(Merge { duplicate, survivor, taken: [:email] })
}

pub fn amend(name: Str, amount: Amount) -> Change {
  :correct(Correction { name, action: :amend(amount) })
}

pub fn withdraw(name: Str) -> Change { :correct(Correction { name, action: :withdraw }) }

pub fn move(name: Str, to: Str) -> Change { :correct(Correction { name, action: :move(to) }) }
