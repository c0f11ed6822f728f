// The book of finished tests.
import json { Json }
import unicode
import ./bags { Bag, Material }
import ./layout { Layout }
import ./scores { Scorecard }

pub const most_entries = 30
pub const longest_name = 40

pub type Name = Text where 1 <= it.char_count() <= longest_name

pub fn is_too_long(typed: Str) -> Bool { unicode.trim(typed).char_count() > longest_name }

// It has a `given_name` once it's been renamed.
pub data Entry { key number: Size, card: Scorecard, given_name: Name? = none }

pub Entry is Json

pub fn Entry.name(self) -> Text { @given_name else "Test {@number}" }

// The entries are oldest first, and `latest_number` is the highest that has ever been given out.
pub type Scorebook { pub readonly entries: List<Entry> = [], latest_number: Size = 0 }
  where entries.size <= most_entries
  claim every entry in @entries { entry.number <= @latest_number }
  claim every later in 0..@entries.size {
    every earlier in 0..later { @entries[earlier].number < @entries[later].number }
  }

pub Scorebook is Json

pub fn Scorebook.new() -> Scorebook { Scorebook {} }

pub fn Scorebook.get(self, number: Size) -> Entry? {
  @entries.first_where(entry => entry.number == number)
}

// Whether an entry for the same bag and material has more points, or as many and is earlier.
spec fn is_beaten(entry: Entry, entries: [Entry]) -> Bool {
  any other in entries {
    other.card.bag == entry.card.bag
      and other.card.material == entry.card.material
      and (other.card.points() > entry.card.points()
        or (other.card.points() == entry.card.points() and other.number < entry.number))
  }
}

spec fn is_spare(entry: Entry, entries: [Entry]) -> Bool {
  entry.given_name is none and is_beaten(entry, entries)
}

fn Scorebook.is_first_in_group(self, entry: Entry) -> Bool {
  claim if @entries.has(entry) { result == not is_beaten(entry, @entries) }

  ranked = @group(entry.card.bag, entry.card.material)
  first = ranked.first() else return false
  prove @entries.has(first) and first.is_for(entry.card.bag, entry.card.material)
  prove if @entries.has(entry) { ranked.has(entry) }
  prove every other in ranked {
    other.card.points() < first.card.points()
      or (other.card.points() == first.card.points() and first.number <= other.number)
  }

  first == entry
}

// A new entry, and the one that made room for it.
pub data Filing { entry: Entry, pushed_out: Entry? }

// Returns none if the book is full, and has no entry to spare.
pub fn Scorebook.add(edit self, card: Scorecard) -> Filing? {
  spec was = old @entries
  claim (result is none) == (was.size == 30 and was.all(entry => not is_spare(entry, was)))
  claim if result is none { identical(self, old self) }
  claim if result is some(filing) {
    filing.entry == Entry { number: @latest_number, card }
      and @latest_number == old @latest_number + 1
      and if was.size < 30 {
        @entries == was + [filing.entry] and filing.pushed_out is none
      } else {
        any gone in 0..30 {
          is_spare(was[gone], was)
            and was[..gone].all(entry => not is_spare(entry, was))
            and @entries == was[..gone] + was[gone + 1..] + [filing.entry]
            and filing.pushed_out == was[gone]
        }
      }
  }

  // An entry that someone has named is never pushed out.
  claim every entry in was { entry.given_name is none or @entries.has(entry) }

  // Nor is the best of a group, and no entry goes without a word.
  claim every entry in was { @entries.has(entry) or is_beaten(entry, was) }
  claim every entry in was {
    @entries.has(entry) or (result is some(filing) and filing.pushed_out == entry)
  }

  var pushed_out: Entry? = none
  if @entries.size == most_entries {
    spare =
      try @entries.find_where(entry => entry.given_name is none and not @is_first_in_group(entry))
    pushed_out = @entries.remove(spare)
  }

  @latest_number += 1
  added = Entry { number: @latest_number, card }
  @entries.push(added)
  Filing { entry: added, pushed_out }
}

// An entry that was added, under the name that it has now, unless it has left the book.
pub fn Scorebook.find(self, added: Entry) -> Entry? {
  @entries.first_where(entry => entry.number == added.number and entry.card == added.card)
}

// Whether the book has no record of an entry that was added. One that's been deleted or pushed out
// isn't lost, since its number has been used up.
pub fn Scorebook.has_lost(self, entry: Entry) -> Bool {
  entry.number > @latest_number or (@get(entry.number) is some(other) and other.card != entry.card)
}

// Nothing changes if the name is blank, too long, or the one that the entry has already.
pub fn Scorebook.rename(edit self, number: Size, typed: Str) {
  claim @latest_number == old @latest_number and @entries.size == (old @entries).size
  claim every k, was in old @entries {
    @entries[k]
      == if was.number == number {
        Entry { ..was, given_name: @entries[k].given_name }
      } else {
        was
      }
  }

  k = @entries.find_where(entry => entry.number == number) else return
  name = Name.of(unicode.trim(typed)) else return
  if name != @entries[k].name() { @entries[k].given_name = name }
}

pub fn Scorebook.delete(edit self, number: Size) {
  claim @entries == (old @entries).filter(entry => entry.number != number)
  claim @latest_number == old @latest_number

  @entries.retain(entry => entry.number != number)
}

fn Entry.is_for(self, bag: Bag, material: Material?) -> Bool {
  @card.bag == bag and @card.material == material
}

// The latest entry for a bag and a material.
pub fn Scorebook.latest(self, bag: Bag, material: Material?) -> Entry? {
  claim if result is some(found) {
    @entries.has(found) and found.card.bag == bag and found.card.material == material
  }

  claim every entry in @entries {
    if entry.card.bag == bag and entry.card.material == material {
      result is some(found) and entry.number <= found.number
    }
  }

  @entries.last_where(entry => entry.is_for(bag, material))
}

// The entries for a bag and a material, most points first, and the earlier first on a tie.
pub fn Scorebook.group(self, bag: Bag, material: Material?) -> List<Entry> {
  claim is_permutation(
    result,
    @entries.filter(entry => entry.card.bag == bag and entry.card.material == material),
  )
  claim every k in 1..result.size {
    (above, below) = (result[k - 1], result[k])
    above.card.points() > below.card.points()
      or (above.card.points() == below.card.points() and above.number <= below.number)
  }

  @entries
    .filter(entry => entry.is_for(bag, material))
    .sorted_by(entry => (-entry.card.points(), entry.number))
}

pub fn Scorebook.has_wall(self, wall: Layout) -> Bool {
  @entries.any(entry => entry.card.wall == wall)
}
