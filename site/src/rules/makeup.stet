// A household's makeup is all that the page knows about it.
import json { Json }

pub const max_people = 12

pub type People = Int where 0 <= it <= max_people

// There may be no adults, since some households are headed by a child.
pub data Makeup { adults: People, children: People } where 1 <= adults + children <= max_people
pub Makeup is Json

// Returns none unless the household has from one to twelve people.
pub fn Makeup.with_people(adults: Int, children: Int) -> Makeup? {
  claim (result is not none) == (adults >= 0 and children >= 0 and 1 <= adults + children <= 12)
  claim if result is some(makeup) { makeup.adults == adults and makeup.children == children }

  (valid_adults, valid_children) = (try People.of(adults), try People.of(children))
  if not (1 <= valid_adults + valid_children <= max_people) { return none }
  Makeup { adults: valid_adults, children: valid_children }
}

// The smallest households come first.
pub const all_makeups: List<Makeup> = List.filled_by(max_people, at => at + 1).flat_map(people => {
  List.filled_by(people + 1, children => Makeup { adults: people - children, children })
})

pub proof fn is_listed(makeup: Makeup) {
  claim all_makeups.has(makeup)

  // The sizes below this one take up 2 + 3 + 4 + … places.
  spec people = makeup.adults + makeup.children
  prove all_makeups[people * (people + 1) / 2 - 1 + makeup.children] == makeup
}

pub fn Makeup.people(self) -> Int { @adults + @children }

pub fn Makeup.label(self) -> Text {
  adults = @adults.with_noun("adult", "adults")
  children = @children.with_noun("child", "children")
  if @children == 0 { adults } else if @adults == 0 { children } else { "{adults}, {children}" }
}

expect Makeup.with_people(2, 1)?.label() == "2 adults, 1 child"
expect Makeup.with_people(1, 0)?.label() == "1 adult"
expect Makeup.with_people(0, 12)?.label() == "12 children"
expect Makeup.with_people(0, 0) is none
expect Makeup.with_people(6, 7) is none
