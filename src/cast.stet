// Who comes to the palace. What each of them says is in scripts/.

// The small talk that everyone can follow.
pub type Topic = work | weather | court

// What an owner or a shadow thinks of you. It lasts until you change it.
pub type Regard = offended | indifferent | fond

// Who has a keepsake, in the order that it travels.
pub type Holder = shadow | you | owner

pub table Dignitary | title: Str         | he: Str | his: Str | first_evening: Int | also_bored_by: Topic {
  admiral           | "Admiral"          | "she"   | "her"    | 1                  | :weather
  architect         | "Royal Architect"  | "he"    | "his"    | 1                  | :court
  astronomer        | "Astronomer Royal" | "she"   | "her"    | 2                  | :weather
  chancellor        | "Chancellor"       | "he"    | "his"    | 1                  | :court
}

pub fn Dignitary.is_bored_by(self, topic: Topic) -> Bool {
  // Their own job and one other topic bore each of them.
  claim result == match topic {
    :work => true
    :weather => self is :admiral | :astronomer
    :court => self is :architect | :chancellor
  }

  topic == :work or topic == @also_bored_by
}

// The Chancellor is flattered all day, so only the right praise can reassure him.
pub fn Dignitary.trusts_compliments(self) -> Bool { self != :chancellor }
