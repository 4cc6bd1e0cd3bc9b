// Why a change to the plan wasn't made.
import ./plan { max_households }

pub type Refusal =
  | blank_name
  | long_name
  | name_taken(name: Text)
  | bad_number(allowed: Text)
  | too_many(things: Text, limit: Int)
  | gone

pub const too_many_households = Refusal.too_many("households", max_households)

pub fn Refusal.message(self) -> Text {
  match self {
    :blank_name => "A name can't be blank."
    :long_name => "That name is too long."
    :name_taken(name) => "“{name}” is already in use."
    :bad_number(allowed) => "Enter {allowed}."
    :too_many(things, limit) => "A plan can have up to {limit.with_commas()} {things}."
    :gone => "That has just been removed from the plan."
  }
}
