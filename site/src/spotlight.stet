// The member whose reed is picked out.
import ./records
import ./rules/person { Person }
import ./voyage

// This is a name, since a place in the history changes when the roll does.
var followed_name: Text? = none

pub live followed = records.history.people.find_where(person => @followed_name == person.name)

pub fn follow(name: Text?) { @followed_name = name }

// If they weren't a member on the day that's shown, this goes to the day that they first joined.
pub fn seek(person: Person) {
  follow(person.name)
  if not person.is_member_on(voyage.day) { voyage.go_to(person.first_joined()) }
}
